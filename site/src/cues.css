.wants-over { color: var(--over); }
.wants-under { color: var(--under); }

.glow, .gate path { fill: none; stroke-linecap: round; stroke-linejoin: round; }
.glow { stroke: currentColor; stroke-opacity: 0.5; stroke-width: 20; }

.gate path { stroke: #fff; stroke-width: 3; }
.gate circle { fill: #fff; fill-opacity: 0.16; }

/* Over is filled and under is hollow, so that they differ by more than their color. */
.label rect { fill: #111b3b; stroke: currentColor; stroke-width: 2; }
.label text { fill: currentColor; font: 700 15px system-ui, sans-serif; text-anchor: middle; }
.label.wants-over rect { fill: currentColor; }
.label.wants-over text { fill: #111b3b; }

/* label.stet leaves room for a label at its largest. */
.label > * { scale: calc(0.82 * var(--enlarged, 1)); }
.label.next > * { scale: var(--enlarged, 1); }
@media (max-width: 34rem), (max-height: 34rem) { .label { --enlarged: 1.45; } }

.tie path { stroke: currentColor; stroke-width: 2.5; }
.tie circle { fill: currentColor; stroke: #111b3b; stroke-width: 1.5; }

.right { fill: none; stroke: #a9f0bd; stroke-opacity: 0.55; stroke-width: 1.5; }
.fault { fill: none; stroke: var(--fault); stroke-width: 3; stroke-dasharray: 7 4; }
