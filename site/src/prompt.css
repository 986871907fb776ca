button {
  position: absolute;
  translate: -50% 3px; /* This is room for its outline. */
  padding: 0.4em 1.1em;
  border: 2px solid #1a2750;
  border-radius: 2em;
  background: #fff6e3;
  color: var(--ink);
  min-height: 0;
  font-size: clamp(0.85rem, 2.4vmin, 1.15rem);
  font-weight: 600;
  white-space: nowrap;
  box-shadow: 0 4px 14px #060b1c99;
}

button.above { translate: -50% -100%; }
button:hover { background: #fff; }
button:focus-visible { outline: 3px solid #d9ae55; outline-offset: 0; }
