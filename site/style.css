@import "stet/look";

@palette { color: #3f2aa0 }

:root {
  --paper: #fbf3e2;
  --pink: #ff48b0;
  --blue: #3f97f2;
  --purple: #3f2aa0;
  --font-sans: Georgia, "Times New Roman", serif;
  --font-heading: Georgia, "Times New Roman", serif;
  --font-size: 16px;
}

body, main { margin: 0; background: var(--paper); color: var(--purple); }

button {
  height: auto;
  padding: 0.35rem 0.7rem;
  border: 2px solid var(--purple);
  border-radius: 0.6rem;
  background: var(--paper);
  box-shadow: 3px 3px 0 var(--pink);
  color: var(--purple);
  font-size: 0.95rem;
  font-weight: 700;
}

button:enabled:hover { background: #ffdfe6; }
button:enabled:active { translate: 2px 2px; box-shadow: 1px 1px 0 var(--pink); }
button:disabled { opacity: 0.55; box-shadow: none; }
button:focus-visible { outline: 3px solid var(--purple); outline-offset: 3px; }
button:is([aria-pressed="true"], .primary):enabled { background: var(--purple); color: var(--paper); }

dialog {
  border: 2px solid var(--purple);
  border-radius: 0.8rem;
  background: var(--paper);
  box-shadow: 7px 7px 0 var(--pink);
  color: var(--purple);
}

dialog::backdrop { background: rgb(40 24 110 / 0.6); }
dialog footer { display: flex; justify-content: end; gap: 0.6rem; }
dialog.help { width: 40rem; }
.help ul { margin: 0.4rem 0 1rem; padding-left: 1.2rem; line-height: 1.35; }
.help p { margin: 0.4rem 0; color: inherit; line-height: 1.35; }
.help li::marker { color: var(--pink); }
dialog.print { width: fit-content; background: white; }

#print {
  display: block;
  width: auto;
  max-width: 100%;
  height: auto;
  max-height: max(100dvh - 14rem, 10rem);
  margin: 1rem auto;
  box-shadow: 0 2px 10px rgb(40 24 110 / 0.35);
}

/* On a tall screen, the words go above the picture and the tools below it. */

main {
  display: grid;
  grid-template:
    "header header" auto
    "panel panel" auto
    "easel easel" minmax(12rem, 1fr)
    "widths widths" auto
    "actions actions" auto / 1fr 1fr;
  min-height: 100dvh;
}

#easel {
  grid-area: easel;
  width: 100%;
  height: 100%;
  contain: size;
  aspect-ratio: auto; /* Or it would keep its old shape when the screen is turned. */
  cursor: crosshair;
  touch-action: none;
  user-select: none;
}

#easel:focus-visible { outline: 3px solid var(--purple); outline-offset: -3px; }

main > header { grid-area: header; display: grid; gap: 0.6rem; padding: 0.75rem 0.75rem 0; }
main > header p { display: none; margin: 0; font-style: italic; line-height: 1.3; }
.starts { display: flex; flex-wrap: wrap; gap: 0.45rem; }
.starts button { padding-inline: 0.5rem; font-size: 0.85rem; }

h1 { margin: 0; font-size: 1.6rem; line-height: 1; }
.sleeping { font-style: italic; font-weight: 700; font-size: 0.85em; }

.heavy {
  color: var(--pink);
  font-family: "Helvetica Neue", Arial, sans-serif;
  font-weight: 900;
  letter-spacing: -0.045em;
  text-shadow: 0.04em 0.035em 0 var(--purple), 0.075em 0.06em 0 var(--blue);
}

.panel { grid-area: panel; display: grid; gap: 0.4rem; padding: 0.75rem 0.75rem 0; }

/* It keeps its height as its words change, so that the picture doesn't move under the brush. */
.advice { height: 2lh; margin: 0; font-size: 0.95rem; font-style: italic; line-height: 1.25; }

.figures { display: grid; grid-template-columns: 1fr 1fr; gap: 0 0.5rem; max-width: 24rem; height: 4.75rem; margin: 0; }
.figures :is(dt, dd) { margin: 0; color: inherit; font-size: 0.85rem; line-height: 1.15; }
.figures dd.figure { color: #1769c2; font: 800 1.4rem/1.1 "Helvetica Neue", Arial, sans-serif; }

/* The labels share a row, so the figures stay level when only one label wraps. */
.water { grid-template-rows: auto 1fr; }
.water > div { display: grid; grid-row: span 2; grid-template-rows: subgrid; }

.scores > div { position: relative; padding: 0.2rem 0.5rem; border: 2px solid transparent; border-radius: 0.6rem; }
.scores > .has-turn { border-color: var(--purple); background: var(--paper); }
.scores dt { display: flex; align-items: center; gap: 0.4rem; font-weight: 700; }
.scores dt::after { content: ""; flex: 1; height: 0.75rem; border: 2px solid var(--pink); border-radius: 1rem; }
.solid dt::after { background: var(--pink); }
.striped dt::after { background: repeating-linear-gradient(90deg, var(--pink) 0 5px, transparent 0 9px); }
.ink progress { position: absolute; inset: auto 0.5rem 0.25rem; width: calc(100% - 1rem); height: 0.35rem; }

.widths { grid-area: widths; }
.actions { grid-area: actions; }
.widths, .actions { --mark: 1.25rem; display: flex; gap: 0.35rem; padding: 0 0.5rem 0.45rem; background: #4b96d9; }

:is(.widths, .actions) button {
  display: grid;
  flex: 1;
  grid-template-rows: var(--mark) auto;
  place-items: center;
  gap: 0;
  min-width: 0;
  padding: 0.2rem 0;
  font-size: 0.8rem;
  line-height: 1.1;
}

:is(.widths, .actions) svg { width: min(var(--mark), 1.35rem); height: min(var(--mark), 1.35rem); }
.dab { aspect-ratio: 1; border-radius: 50%; background: var(--pink); font-size: var(--mark); }
.widths .hold { min-width: 4.25rem; }
.widths .mirror { min-width: 3.1rem; }
.widths .holding:enabled { background: #ffb3d9; }

@media (min-width: 46rem) {
  main { grid-template: "header panel" auto "easel easel" minmax(20rem, 1fr) "widths actions" auto / 1fr 1fr; }
  main > header { align-content: start; }
  .widths, .actions { --mark: 2rem; padding-block: 0.5rem 0.75rem; }
  .actions { justify-content: end; }
  :is(.widths, .actions) button { max-width: 3.75rem; }
}

/* On a wide screen, the picture fills the window, and the rest sits in its four corners. */

@media (min-aspect-ratio: 3 / 2) {
  main { grid-template: "header . panel" 1fr "widths . actions" auto / minmax(0, 1fr) 88dvh minmax(0, 1fr); height: 100dvh; }
  #easel { grid-area: 1 / 1 / -1 / -1; }

  main > header, .panel, .widths, .actions {
    z-index: 1;
    padding: 3dvh;
    background: none;
    pointer-events: none;
  }

  button { pointer-events: auto; }
  :is(.widths, .actions) button { flex: none; width: clamp(2.6rem, 4.6vw, 3.75rem); }

  /* The tools that would reach the ring go above the three widths. */
  .widths { flex-wrap: wrap-reverse; min-width: calc(3 * 2.6rem + 0.75rem + 6dvh); }
  .actions { align-items: end; justify-content: end; }
  main > header, .panel { align-self: start; max-width: 22rem; gap: 2dvh; }
  .panel { justify-self: end; width: 100%; }
  .advice { height: auto; min-height: 3lh; }
}

/* Here a long row of buttons would reach the ring, so Undo and Redo go above the others. */

@media (min-aspect-ratio: 3 / 2) and (max-width: 52rem) {
  .actions { display: grid; grid-template-columns: repeat(3, auto); grid-row: 1 / -1; align-content: end; }
  .actions button:first-child { grid-column: 2; }
  .starts button { max-width: 100%; white-space: normal; }
  main > header { grid-template-columns: minmax(0, 1fr); }
  .panel { grid-row: 1 / -1; min-width: min-content; }
}

/* The title and its buttons share the left side with up to three rows of tools. */

@media (min-aspect-ratio: 3 / 2) and (max-height: 30rem) {
  h1 { font-size: 1.2rem; }
  .heavy, .sleeping { white-space: nowrap; }
  main > header { padding-bottom: 0; }
  .starts { gap: 0.35rem; }
  .starts button { padding: 0.25rem 0.35rem; font-size: 0.8rem; }
  .widths, .actions { --mark: 1.25rem; padding-top: 0; }
  :is(.widths, .actions) button { padding-block: 0.1rem; }
}

/* Buttons are taller for a finger, so here six rows of them leave the title just one line. */

@media (min-aspect-ratio: 3 / 2) and (max-width: 44rem) and (height < 22.5rem) and (pointer: coarse) {
  h1 { font-size: 1rem; white-space: nowrap; }
  main > header { gap: 0.25rem; padding-block: 0.3rem; }
  .starts, .widths, .actions { row-gap: 0.25rem; }
  .widths, .actions { padding-bottom: 0.3rem; }
}

@media (min-aspect-ratio: 3 / 2) and (min-width: 70rem) and (min-height: 36rem) {
  h1 { font-size: 3.1rem; }
  .sleeping { display: block; margin-top: 0.2em; font-size: 0.62em; }
  main > header p { display: block; }
  .starts button { padding-inline: 0.7rem; font-size: 0.95rem; }
  .advice { font-size: 1.25rem; }
  .figures { height: 5.4rem; }
  .figures dd.figure { font-size: 1.8rem; }
  .widths, .actions, .starts { gap: 0.55rem; }
}
