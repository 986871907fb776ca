@import "stet/look";

@palette { color: #2b4380; gray: warm }

:root {
  --font-sans: "Iowan Old Style", "Palatino Linotype", Palatino, Georgia, "Liberation Serif", serif;
  --font-heading: var(--font-sans);
  --font-size: 17px;
  --ink: #1c2850;
  --rule: #d8c9aa;
  --over: #ffc94d;
  --under: #62d9ee;
  --fault: #ff7d75;
}

body { min-height: 100dvh; background: radial-gradient(circle at 50% 30%, #fbf6ea, #eee2c9); }

.table {
  display: grid;
  grid-template:
    "title stage panel" auto "patterns stage panel" 1fr
    / 13.5rem minmax(0, calc((100dvh - 4rem) * 0.975)) 15rem;
  gap: 1.25rem 1.75rem;
  justify-content: center;
  padding: 1.5rem;
  color: var(--ink);
  background: none;
}

.table > header { grid-area: title; }
.table > header p { margin-top: 0.6rem; }
h1 { font-size: 2.2rem; font-weight: 600; line-height: 1; }
h1 em { font-size: 0.68em; font-weight: 400; white-space: nowrap; color: #855c1c; }

/* The margin is for the buttons and hints that hang over the pillow's lower edge. */
.stage { grid-area: stage; position: relative; align-self: start; margin-bottom: 1rem; }

/* A pattern's name may be one long word. */
dialog { overflow-wrap: anywhere; }

/* This is as wide as the panel, so that a toast leaves the pillow clear. */
@media (orientation: landscape) { .toasts { width: 15rem; } }

:where(button:not(.plain, .primary)) {
  background: #fffcf4;
  box-shadow: inset 0 0 0 1px var(--rule);
  color: var(--ink);
}

:where(button:not(.plain, .primary):hover) { background: #fff; }

@media (max-width: 68rem) {
  .table {
    grid-template:
      "stage title" auto "stage panel" 1fr "patterns patterns" auto
      / minmax(0, calc((100dvh - 4rem) * 0.975)) 15rem;
  }

  .table > header p { display: none; }
  h1 { font-size: 1.6rem; }
}

@media (max-width: 68rem) and (orientation: portrait) {
  .table {
    grid-template: "title" "stage" "panel" "patterns" / minmax(0, 66dvh);
    gap: 1rem;
    padding: 0.9rem;
  }

  h1 { text-align: center; }
}

/* A split screen has no room beside the pillow, and the title would push the pad out of sight. */
@media (max-width: 34rem) and (max-height: 34rem) {
  .table {
    grid-template: "stage" "panel" "title" "patterns" / minmax(0, 1fr);
    gap: 0.9rem;
    padding: 1.5rem 0.9rem 0.9rem;
  }

  .stage { justify-self: center; width: min(100%, 66dvh); }
  h1 { text-align: center; }
}
