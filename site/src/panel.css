aside { grid-area: panel; display: flex; flex-direction: column; gap: 0.9rem; }
h2 { font-size: 1.6rem; overflow-wrap: anywhere; }
hgroup p { font-style: italic; color: #665a45; }
[role="status"] { min-height: 3em; font-weight: 600; }

.row { --gap: 0.4rem; }
.row button { flex: 1; }
.segmented { display: flex; width: 100%; background: #1c285014; }
.segmented button { flex: 1; justify-content: center; text-align: center; }

.spools { display: flex; gap: 5px; padding: 6px; border-radius: 1rem; background: var(--ink); }

.spools span {
  flex: 1;
  height: 8px;
  border-radius: 4px;
  background-image: repeating-linear-gradient(110deg, #0000 0 4px, #0002 4px 5px);
}

.spools .waiting { opacity: 0.22; }

dl { margin: 0; }
dt, dd { margin: 0; color: inherit; font-size: inherit; }
.figures { display: block; border-top: 1px solid var(--rule); }

.figures div {
  display: flex;
  justify-content: space-between;
  padding: 0.25rem 0;
  border-bottom: 1px solid var(--rule);
}

.figures dd { font-weight: 600; }
.bad { color: #a12f2a; }

.keys { display: grid; grid-template-columns: auto 1fr; gap: 0.35rem 0.7rem; margin-top: auto; }
.keys dt { display: flex; gap: 3px; justify-content: end; }

kbd {
  padding: 0.15rem 0.5rem;
  border: 1px solid #bba984;
  border-bottom-width: 3px;
  background: #fffcf4;
  color: inherit;
  font: 600 0.8rem system-ui, sans-serif;
}

.note, .for-mouse, .for-touch { font-size: 0.95rem; color: #665a45; }
.for-touch { display: none; }

@media (pointer: coarse) {
  .keys, .for-mouse { display: none; }
  .for-touch { display: block; order: -1; text-align: center; }
}
