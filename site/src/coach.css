.coach {
  position: absolute;
  inset-inline: 0;
  display: flex;
  gap: 0.5em;
  align-items: center;
  justify-content: center;
  color: #fff6e3;
  font-size: clamp(0.8rem, 2.7vmin, 1.3rem);
  font-weight: 600;
  pointer-events: none;
}

span { padding: 0.45em 0.8em; border-radius: 2em; background: #111b3b; }
.over { color: var(--over); }
.under { color: var(--under); }

kbd {
  padding: 0.15em 0.6em;
  border: 1px solid;
  border-bottom-width: 3px;
  background: none;
  color: inherit;
  font: 600 0.8em system-ui, sans-serif;
}

@media (pointer: coarse) { kbd { display: none; } }

/* The pillow has room on each side here, and a second line would cover the pad. */
@media (max-width: 34rem) and (max-height: 34rem) { .coach { white-space: nowrap; } }
