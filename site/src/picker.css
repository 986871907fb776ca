nav { grid-area: patterns; display: flex; flex-direction: column; gap: 0.15rem; }

button {
  display: flex;
  gap: 0.7rem;
  align-items: center;
  justify-content: start;
  padding: 0.3rem;
  border-radius: 3rem;
  text-align: start;
}

button:hover { background: #1c285012; }
button[aria-pressed="true"] { background: #fffcf4; box-shadow: 0 0 0 1px #c9a45c; }
button :global(svg) { flex: none; width: 3.9rem; height: auto; }
#prick { font-size: 1.05rem; font-weight: 600; line-height: 1.2; }

.blank {
  display: grid;
  flex: none;
  place-items: center;
  width: 3.9rem;
  height: 3.9rem;
  border: 2px dotted #855c1c;
  border-radius: 50%;
  background: #ead39d;
}

.blank :global(svg) { width: 1.6rem; }

strong { display: block; font-size: 1.05rem; line-height: 1.2; }

@media (max-width: 68rem) {
  nav { display: grid; grid-template-columns: repeat(auto-fit, minmax(10.5rem, 1fr)); }
}
