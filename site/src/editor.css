.editor {
  width: fit-content;
  max-width: calc(100vw - 1rem);
  max-height: calc(100dvh - 1rem);
  padding: 0;
  background: #fbf6ea;
  color: var(--ink);
}

.desk {
  --notes: min(22rem, 50vw);
  --side: min(100dvh - 1.5rem, 100vw - var(--notes) - 1.5rem, 54rem);
  --mark: #ffffffb0;
  display: grid;
  grid-template:
    "mount title" auto "mount notes" minmax(0, 1fr) "mount keeping" auto
    / var(--side) var(--notes);
  height: max(var(--side), min(100dvh - 1.5rem, 42rem));
}

.desk.flawed { --mark: #d8362c80; }

.mount {
  grid-area: mount;
  align-content: center;
  padding: calc(var(--side) * 0.03);
  background: radial-gradient(circle at 45% 35%, #35508c, #223565 65%, #131e3f);
}

header {
  grid-area: title;
  display: flex;
  align-items: center;
  gap: 0.3rem;
  padding: 0.7rem 0.7rem 0.3rem 1.1rem;
}

h2 { flex: 1; margin: 0; font-size: 1.6rem; }
h2 em { font-weight: 400; color: #855c1c; }
p { margin: 0; }

.notes {
  grid-area: notes;
  display: flex;
  flex-direction: column;
  gap: 0.6rem;
  padding: 0.25rem 1.1rem 0.6rem;
  overflow-y: auto;
}

.next { display: flex; gap: 0.6rem; align-items: center; justify-content: space-between; }
.next p { font-style: italic; line-height: 1.25; color: #665a45; }
.next button { flex: none; }

#flaw {
  padding: 0.45rem 0.7rem;
  border-radius: 0.5rem;
  background: #1c28500f;
  font-weight: 600;
  line-height: 1.25;
}

.flawed #flaw { background: #d8362c1c; color: #a12f2a; }

/* These rings are drawn as pricking.css draws the card's. */
.legend { font-size: 0.85rem; line-height: 1.25; color: #665a45; }
.legend span { display: flex; gap: 0.45rem; align-items: center; }
.legend span::before { content: ""; flex: none; width: 0.9em; height: 0.9em; border-radius: 50%; }
.filled::before { border: 1px solid #855c1c; background: var(--over); }
.hollow::before { border: 2px solid #0f7f96; }

ol { margin: 0; padding: 0; list-style: none; outline: none; }
li { display: flex; align-items: center; margin: 0; border-bottom: 1px solid var(--rule); }
li div { flex: 1; padding: 0.2rem 0.6rem; line-height: 1.15; }
li strong { font-size: 0.92rem; }
li small { display: block; color: #665a45; }
.flawed li.marked strong { color: #a12f2a; }
li.marked .spool { box-shadow: 0 0 0 4px var(--mark); }

.spool {
  flex: none;
  width: 1.5rem;
  height: 1.5rem;
  border: 2px solid #15224a;
  border-radius: 50%;
  font: 700 0.8rem/1.25rem system-ui, sans-serif;
  text-align: center;
}

.tool { display: grid; flex: none; place-items: center; width: 2.3rem; height: 2.3rem; border-radius: 50%; }
.tool:hover:enabled { background: #1c285014; }

figure { flex: 1; display: grid; grid-template-rows: minmax(0, 1fr) auto; min-height: 9rem; margin: 0; }
figure :global(svg) { width: 100%; height: 100%; overflow: visible; }
figcaption { margin-top: 0.2rem; font-style: italic; text-align: center; color: #665a45; }

.sharing { display: grid; grid-template-columns: minmax(0, 1fr) auto; gap: 0 0.5rem; }
.sharing p { grid-column: 1 / -1; font-size: 0.92rem; font-style: italic; color: #665a45; }
.sharing input { color: #665a45; }

form {
  grid-area: keeping;
  display: grid;
  grid-template-columns: minmax(0, 1fr) auto;
  gap: 0.4rem 0.5rem;
  max-width: none;
  padding: 0.7rem 1.1rem;
  border-top: 1px solid var(--rule);
  background: #f3ead4;
}

form > * { margin: 0; }
#refusal { grid-column: 1 / -1; font-weight: 600; line-height: 1.25; color: #a12f2a; }

@media (orientation: portrait), (max-width: 28rem) {
  .editor { width: min(100vw, 70dvh); max-width: none; max-height: 100dvh; }
  .desk { display: block; height: auto; }
  .mount { padding: 0.35rem; }
  header { padding-block: 0.3rem; }
  .notes { padding-top: 0.6rem; }
  figure { flex: none; height: 13rem; }
  form { position: sticky; bottom: 0; }
}
