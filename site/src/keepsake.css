.keepsake {
  width: min(40rem, 100vw - 1.5rem);
  max-width: none;
  max-height: calc(100dvh - 1rem);
  background: #fbf6ea;
  color: var(--ink);
  text-align: center;
}

h2 { margin: 0; font-size: 1.7rem; }
p { margin: 0; font-style: italic; color: #665a45; }
.stars { color: #a9740f; letter-spacing: 0.05em; }

.mount {
  width: min(100%, max(100dvh - 15rem, 12rem));
  margin: 0.8rem auto;
  border-radius: 50%;
  overflow: hidden;
}

.mount :global(svg) {
  display: block;
  width: 100%;
  animation: unfold 1.2s cubic-bezier(0.2, 0.8, 0.2, 1);
}

footer { display: flex; flex-wrap: wrap; gap: 0.5rem; justify-content: center; margin: 0; }
footer button { max-width: 100%; white-space: normal; }

@keyframes unfold { from { rotate: -70deg; scale: 0.4; opacity: 0; } }
@media (prefers-reduced-motion: reduce) { .mount :global(svg) { animation: none; } }
