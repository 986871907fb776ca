nav { grid-area: patterns; display: flex; flex-direction: column; gap: 0.15rem; }

button {
  display: flex;
  gap: 0.7rem;
  align-items: center;
  justify-content: start;
  padding: 0.3rem;
  border-radius: 3rem;
  text-align: start;
}

button:hover { background: #1c285012; }
button[aria-pressed="true"] { background: #fffcf4; box-shadow: 0 0 0 1px #c9a45c; }
button :global(svg) { flex: none; width: 3.9rem; height: auto; }
strong { display: block; font-size: 1.05rem; line-height: 1.2; }

@media (max-width: 68rem) {
  nav { display: grid; grid-template-columns: repeat(auto-fit, minmax(10.5rem, 1fr)); }
}
