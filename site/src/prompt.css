button {
  position: absolute;
  translate: -50% -50%;
  padding: 0.5em 1.2em;
  border: 0;
  border-radius: 2em;
  background: #fff6e3;
  color: var(--ink);
  font-size: 1.1rem;
  font-weight: 600;
  white-space: nowrap;
  box-shadow: 0 4px 14px #060b1c99;
}

button:hover { background: #fff; }
button:focus-visible { outline: 2px solid #fff6e3; outline-offset: 3px; }
