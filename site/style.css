@import "stet/look";

@palette { color: #a31f43; gray: warm }

:root {
  --font-heading: "Iowan Old Style", "Palatino Linotype", Palatino, Georgia, "Liberation Serif", serif;
  --background: light-dark(#fdf8f1, #1b1418);
  --card: light-dark(#fffdf9, #241b20);
  --accent: light-dark(#fdeed6, #3a2a26);
  --good: light-dark(#1f6f43, #7bd6a0);
  --bad: light-dark(#b91c1c, #ff9a8f);
  --wire: light-dark(#5b463c, #a08c80);
  --bulb-rim: #9a7326;
}

/* The courtyard's colors follow the time of the ceremony, and not the device's dark mode. */
.scene {
  --sky: linear-gradient(#bfe0e6, #fbeedb 62%, #f8e2c4);
  --paving: #f7ead6;
  --joint: #e6d0b2;
  --plaster: #e6a08c;
  --plaster-side: #d68f7d;
  --gatehouse: #efb9a0;
  --stone-shade: #b06f60;
  --trim: #fdf0e2;
  --recess: #a8645a;
  --window: #6f8f88;
  --gateway: #fbeccf;
  --door: #6b3f2a;
  --wire: #5b463c;
  --guide: #5b3a30;
  --cast-shadow: rgb(110 70 40 / 0.13);
  --carpet-opacity: 0.9;
}

.scene.after-dark {
  --sky: linear-gradient(#0d0f2b, #271a45 60%, #43234a);
  --paving: #3b2f4d;
  --joint: #493b5c;
  --plaster: #5d3854;
  --plaster-side: #4e2f4a;
  --gatehouse: #6e435e;
  --stone-shade: #2f1d33;
  --trim: #96708a;
  --recess: #2c1a33;
  --window: #b9783f;
  --gateway: #1b1533;
  --door: #3c2226;
  --wire: #8f7c78;
  --bulb-rim: transparent;
  --guide: #e5d3e8;
  --cast-shadow: rgb(255 214 140 / 0.09);
  --carpet-opacity: 0.55;
  --glow: inline;
}

.app { display: grid; grid-template: auto minmax(0, 1fr) / minmax(0, 1fr); height: 100dvh; }
.app > main { overflow-y: auto; }
.app [role="tabpanel"] { margin: 0; padding: 0; }
.screen:has(> .design) { display: grid; grid-template: auto minmax(0, 1fr) / minmax(0, 1fr); height: 100%; }

.masthead {
  display: flex;
  align-items: center;
  flex-wrap: wrap;
  gap: 0.25rem 1.5rem;
  padding: 0.5rem 1rem;
  border-bottom: 1px solid var(--border);
  background: var(--card);
}

.masthead h1 { margin: 0; font-size: 1.3rem; color: var(--primary-text); white-space: nowrap; }
.screens { align-self: stretch; margin: -0.5rem 0; border: 0; box-shadow: none; }
.screens [role="tab"] { height: auto; font-size: 0.95rem; }
.masthead .actions { display: flex; gap: 0.25rem; margin-inline-start: auto; }
.masthead .alert { flex-basis: 100%; margin: 0; }

.design { display: grid; grid-template: minmax(0, 1fr) / minmax(0, 1fr) 22rem; }
.workbench { display: grid; grid-template: auto minmax(0, 1fr) auto / minmax(0, 1fr); }
.sidebar { overflow-y: auto; border-inline-start: 1px solid var(--border); background: var(--card); }
.sidebar > section { padding: 0.9rem 1rem; border-bottom: 1px solid var(--border); outline: none; }
.sidebar h2 { margin: 0 0 0.5rem; font: 600 1.15rem/1.3 var(--font-heading); }

/* A sheet is a screen that's read from top to bottom, and can be printed. */
.sheet { display: grid; grid-template-columns: minmax(0, 1fr); gap: 1.75rem; max-width: 78rem; margin: 0 auto; padding: 1.75rem 1.5rem 4rem; }
.sheet > header { display: flex; flex-wrap: wrap; align-items: center; gap: 0.5rem; }
.sheet hgroup { flex: 1 1 20rem; }
.sheet h2 { margin: 0; font: 600 1.9rem/1.2 var(--font-heading); }
.sheet h3 { margin: 0; font: 600 1.25rem/1.25 var(--font-heading); }
.sheet h3 small { display: block; font: 0.75rem var(--font-sans); color: var(--muted-foreground); }
.sheet > section > p { margin: 0.2rem 0 0.75rem; }
.day-cards { display: grid; grid-template-columns: repeat(auto-fit, minmax(12.5rem, 1fr)); gap: 0.75rem; }
.day-cards > .card { margin: 0; padding: 0.85rem; }

@media print {
  .app, .app > main { display: block; height: auto; overflow: visible; }
  .masthead, .app [role="tablist"], .sheet > header button { display: none; }
  .sheet { display: block; padding: 0; }
  .sheet > * { margin-bottom: 1.25rem; }
  .day-cards { grid-template-columns: repeat(5, minmax(0, 1fr)); break-inside: avoid; }
  .screen:has(> .design) { height: 90vh; }
}

/* The picture shrinks with the window, so its labels and handles are scaled back up. */
@media (max-height: 52rem), (max-width: 75rem) {
  #courtyard .marker { scale: 1.3; }
}

/* On a narrow screen the page scrolls, with the picture first and the panels under it. */
@media screen and (max-width: 60rem) {
  .screen:has(> .design) { display: block; height: auto; }
  .design { display: block; }
  .workbench { grid-template-rows: auto min(88vw, 68dvh) auto; }
  .sidebar { border-inline-start: 0; border-top: 1px solid var(--border); }
  .sheet { padding-inline: 1rem; }
}

@media screen and (max-width: 44rem) {
  .masthead { gap: 0 0.5rem; padding: 0.25rem 0.5rem 0 0.75rem; }
  .masthead .actions { gap: 0; }
  .masthead .screens { order: 1; flex-basis: 100%; justify-content: space-between; margin: 0; padding-inline-end: 0.25rem; }
  .screens [role="tab"] { height: 2.25rem; }
  #courtyard .marker { scale: 2.1; }
}
