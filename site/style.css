@import "stet/look";

@palette { color: #2f6b45; gray: warm }

:root {
  --font-sans: "Iowan Old Style", "Palatino Linotype", Palatino, Georgia, "Liberation Serif", serif;
  --font-heading: var(--font-sans);
  --font-size: 17px;
  --radius: 8px;

  --forest: #17281f;
  --cream: #f7ecd2;
  --paper: #fffaf0;
  --ink: #33261a;
  --faded-ink: #6b573f;
  --rule: #cdb98f;
  --gold: #f2bd3c;
  --red: #a8321f;
  --green: #2f6b45;
}

html { background: var(--forest) }

body {
  min-height: 100dvh;
  background: radial-gradient(90rem 45rem at 35% 0, #2a4534, transparent);
}

dialog, .parchment {
  border-radius: 14px;
  background: var(--cream);
  box-shadow: inset 0 0 3rem #c9a86040, 0 6px 20px #0005;
  color: var(--ink);
}

button:where(:not(.primary, .danger, .link, .ghost)) {
  border: 1px solid var(--rule);
  background: var(--paper);
}

button:where([aria-pressed="true"]) { border-color: var(--green); background: #e2ecd3 }

/* A toast is pale, so it can’t take the page’s cream text. */
.toast { color: var(--ink) }

.save-warning, .book-warning {
  margin: 0 0 0.75rem;
  padding: 0.6rem 1rem;
  border-radius: 14px;
  background: var(--red);
  color: var(--cream);
}

/* Says what a game could cost, without stopping it. */
.caution {
  padding: 0.4rem 0.7rem;
  border-left: 4px solid var(--gold);
  border-radius: 4px;
  background: var(--paper);
  font-size: 0.95rem;
  line-height: 1.3;
}

.badge {
  height: auto;
  min-height: 0;
  padding: 0.1rem 0.4rem;
  background: var(--gold);
  color: var(--ink);
  font-size: 0.8rem;
  font-weight: 700;
  line-height: 1.1;
}

/* A small heading in capitals. */
.eyebrow {
  margin: 0;
  color: var(--faded-ink);
  font-size: 0.75rem;
  font-weight: 700;
  letter-spacing: 0.12em;
  text-transform: uppercase;
}

@media (prefers-reduced-motion: reduce) {
  *, *::before, *::after {
    animation: none !important;
    transition: none !important;
  }
}
