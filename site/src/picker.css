nav, .entries { display: flex; flex-direction: column; gap: 0.15rem; }
nav { grid-area: patterns; }

/* A long list scrolls by itself, to stay beside the pillow. The padding is for the outlines. */
.entries { max-height: max(100dvh - 19rem, 27rem); margin: -4px; padding: 4px; overflow-y: auto; }
.entries:has(.change) { margin-bottom: 0.2rem; border-bottom: 1px solid #c9a45c; }
.entry { position: relative; display: grid; }

.choice {
  display: flex;
  gap: 0.7rem;
  align-items: center;
  justify-content: start;
  padding: 0.3rem;
  border-radius: 3rem;
  text-align: start;
}

button:hover { background: #1c285012; }
button[aria-pressed="true"] { background: #fffcf4; box-shadow: 0 0 0 1px #c9a45c; }
.choice :global(svg) { flex: none; width: 3.9rem; height: auto; }
#prick { font-size: 1.05rem; font-weight: 600; line-height: 1.2; }

.blank {
  display: grid;
  flex: none;
  place-items: center;
  width: 3.9rem;
  height: 3.9rem;
  border: 2px dotted #855c1c;
  border-radius: 50%;
  background: #ead39d;
}

.blank :global(svg) { width: 1.6rem; }

strong { display: block; font-size: 1.05rem; line-height: 1.2; overflow-wrap: anywhere; }

/* The pencil sits on the picture's edge, which leaves the name all its room. */
.change {
  position: absolute;
  top: calc(50% + 0.3rem);
  inset-inline-start: 2.85rem;
  display: grid;
  place-items: center;
  width: 1.9rem;
  height: 1.9rem;
  min-height: 0;
  border-radius: 50%;
  background: #fffcf4;
  box-shadow: 0 0 0 1px #c9a45c, 0 2px 4px #3a2a1650;
}

.change:hover { background: #ead39d; }

@media (max-width: 68rem) {
  nav { display: grid; grid-template-columns: repeat(auto-fit, minmax(10.5rem, 1fr)); }
  .entries { display: contents; }
}
