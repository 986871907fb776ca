.pricking {
  position: relative;
  border-radius: 3%;
  background:
    repeating-linear-gradient(94deg, #0000 0 5px, #7d561a07 5px 6px),
    radial-gradient(circle at 42% 32%, #f0dcab, #e2c587 70%, #d3b06a);
  box-shadow: inset 0 0 0 1px #a9823c, inset 0 0 0 4px #fff6e355, 0 6px 16px -4px #060b1ccc;
  user-select: none;
  -webkit-user-select: none;
}

svg { display: block; width: 100%; }
text { fill: #6b4a16; font-size: 21px; text-anchor: middle; }
text.lit { fill: var(--ink); font-weight: 700; }
.fold { stroke: #7d561a; stroke-opacity: 0.25; stroke-width: 1.5; stroke-dasharray: 9 7; }

.hole { fill: #7d561a; fill-opacity: 0.4; }
.hole.open { fill: var(--ink); fill-opacity: 1; }
.halo { fill: #fffcf4; stroke: #a9823c; stroke-width: 1.5; opacity: 0; transition: opacity 0.15s; }
.open .halo { opacity: 0.85; }

.marked, .reach { fill: none; stroke-linecap: round; stroke-linejoin: round; }
.marked { stroke: var(--mark); stroke-width: 24; }
.reach { stroke: var(--ink); stroke-width: 4; stroke-dasharray: 0 10; }

/* As on the pillow, over is filled and under is hollow. */
.crossing { fill: var(--over); stroke: #855c1c; stroke-width: 1.5; }
.crossing.wants-under { fill: none; stroke: #0f7f96; stroke-width: 3.5; }

.ends circle { stroke: #15224a; stroke-width: 3; }
.ends text { fill: var(--ink); font: 700 21px system-ui, sans-serif; }

/* The holes are 54 apart in a drawing that's 756 wide, with 39 to spare at the top and the left. */
.holes {
  position: absolute;
  inset: calc(100% * 39 / 756) calc(100% * 15 / 756) calc(100% * 15 / 756) calc(100% * 39 / 756);
  display: grid;
  grid-template: repeat(13, minmax(0, 1fr)) / repeat(13, minmax(0, 1fr));
  direction: ltr;
}

button { min-width: 0; min-height: 0; padding: 0; opacity: 1; touch-action: manipulation; }
button[aria-disabled="true"] { cursor: default; }
button:focus-visible { border-radius: 50%; outline: 3px solid var(--ink); outline-offset: -3px; }
button[aria-disabled="true"]:focus-visible { outline: 2px dashed #6b4a16; }

@media (hover: hover) {
  button:hover:not([aria-disabled="true"]) {
    background: radial-gradient(closest-side, #0000 62%, var(--ink) 66% 76%, #0000 80%);
  }
}
