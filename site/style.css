@import "stet/look";

@palette { color: #3f2aa0 }

:root {
  --paper: #fbf3e2;
  --pink: #ff48b0;
  --blue: #3f97f2;
  --purple: #3f2aa0;
  --sea: #4b96d9; /* The blue as the canvas prints it, on paper and with grain. */
  --font-sans: Georgia, "Times New Roman", serif;
  --font-heading: Georgia, "Times New Roman", serif;
  --font-size: 16px;

  /* The sizes that depend on the screen. These suit a phone that's held upright, and the last part
     of this file has the others. */
  --title-size: 1.6rem;
  --starts-gap: 0.45rem;
  --start-padding: 0.35rem 0.5rem;
  --start-size: 0.85rem;
  --advice-size: 0.95rem;
  --figures-height: 4.75rem;
  --figure-size: 1.4rem;
  --tools-gap: 0.35rem;
  --tool-padding: 0.2rem 0;
  --mark: 1.25rem; /* The room for a tool's icon or dab. */

  /* These are used only on a wide screen. */
  --corner-header-gap: 2dvh;
  --corner-header-padding: 3dvh;
  --corner-tools-padding: 3dvh;
}

body, main { margin: 0; background: var(--paper); color: var(--purple); }

/* Buttons and dialogs */

button {
  height: auto;
  padding: 0.35rem 0.7rem;
  border: 2px solid var(--purple);
  border-radius: 0.6rem;
  background: var(--paper);
  box-shadow: 3px 3px 0 var(--pink);
  color: var(--purple);
  font-size: 0.95rem;
  font-weight: 700;
}

button:enabled:hover { background: #ffdfe6; }
button:enabled:active { translate: 2px 2px; box-shadow: 1px 1px 0 var(--pink); }
button:disabled { opacity: 0.55; box-shadow: none; }
button:focus-visible { outline: 3px solid var(--purple); outline-offset: 3px; }
button:is([aria-pressed="true"], .primary):enabled { background: var(--purple); color: var(--paper); }

dialog {
  border: 2px solid var(--purple);
  border-radius: 0.8rem;
  background: var(--paper);
  box-shadow: 7px 7px 0 var(--pink);
  color: var(--purple);
}

dialog::backdrop { background: rgb(40 24 110 / 0.6); }
dialog footer { display: flex; justify-content: end; gap: 0.6rem; }
dialog.help { width: 40rem; }
.help ul { margin: 0.4rem 0 1rem; padding-left: 1.2rem; line-height: 1.35; }
.help p { margin: 0.4rem 0; color: inherit; line-height: 1.35; }
.help li::marker { color: var(--pink); }
dialog.print { width: fit-content; background: white; }

#print {
  display: block;
  width: auto;
  max-width: 100%;
  height: auto;
  max-height: max(100dvh - 14rem, 10rem);
  margin: 1rem auto;
  box-shadow: 0 2px 10px rgb(40 24 110 / 0.35);
}

/* The page's parts. On a tall screen, the words go above the picture and the tools below it. */

main {
  display: grid;
  grid-template:
    "header header" auto
    "panel panel" auto
    "easel easel" minmax(12rem, 1fr)
    "tools tools" auto
    "actions actions" auto / 1fr 1fr;
  min-height: 100dvh;
}

#easel {
  grid-area: easel;
  width: 100%;
  height: 100%;
  contain: size;
  aspect-ratio: auto; /* Or it would keep its old shape when the screen is turned. */
  cursor: crosshair;
  touch-action: none;
  user-select: none;
}

#easel:focus-visible { outline: 3px solid var(--purple); outline-offset: -3px; }

main > header { grid-area: header; display: grid; gap: 0.6rem; padding: 0.75rem 0.75rem 0; }
main > header p { display: none; margin: 0; font-style: italic; line-height: 1.3; }
.starts { display: flex; flex-wrap: wrap; gap: var(--starts-gap); }
.starts button { padding: var(--start-padding); font-size: var(--start-size); }

h1 { margin: 0; font-size: var(--title-size); line-height: 1; }
.sleeping { font-style: italic; font-weight: 700; font-size: 0.85em; }

.heavy {
  color: var(--pink);
  font-family: "Helvetica Neue", Arial, sans-serif;
  font-weight: 900;
  letter-spacing: -0.045em;
  text-shadow: 0.04em 0.035em 0 var(--purple), 0.075em 0.06em 0 var(--blue);
}

.panel { grid-area: panel; display: grid; gap: 0.4rem; padding: 0.75rem 0.75rem 0; }

/* It keeps its height as its words change, so that the picture doesn't move under the brush. */
.advice { height: 2lh; margin: 0; font-size: var(--advice-size); font-style: italic; line-height: 1.25; }

.figures { display: grid; grid-template-columns: 1fr 1fr; gap: 0 0.5rem; max-width: 24rem; height: var(--figures-height); margin: 0; }
.figures :is(dt, dd) { margin: 0; color: inherit; font-size: 0.85rem; line-height: 1.15; }
.figures dd.figure { color: #1769c2; font: 800 var(--figure-size)/1.1 "Helvetica Neue", Arial, sans-serif; }

/* The labels share a row, so the figures stay level when only one label wraps. */
.water { grid-template-rows: auto 1fr; }
.water > div { display: grid; grid-row: span 2; grid-template-rows: subgrid; }

.scores > div { position: relative; padding: 0.2rem 0.5rem; border: 2px solid transparent; border-radius: 0.6rem; }
.scores > .has-turn { border-color: var(--purple); background: var(--paper); }
.scores dt { display: flex; align-items: center; gap: 0.4rem; font-weight: 700; }
.scores dt::after { content: ""; flex: 1; height: 0.75rem; border: 2px solid var(--pink); border-radius: 1rem; }
.solid dt::after { background: var(--pink); }
.striped dt::after { background: repeating-linear-gradient(90deg, var(--pink) 0 5px, transparent 0 9px); }
.ink progress { position: absolute; inset: auto 0.5rem 0.25rem; width: calc(100% - 1rem); height: 0.35rem; }

.tools { grid-area: tools; }
.actions { grid-area: actions; }

/* Under the picture, the sea seems to go on behind the buttons. */
.tools, .actions { display: flex; gap: var(--tools-gap); padding: 0 0.5rem 0.45rem; background: var(--sea); }

:is(.tools, .actions) button {
  display: grid;
  flex: 1;
  grid-template-rows: var(--mark) auto;
  place-items: center;
  gap: 0;
  min-width: 0;
  padding: var(--tool-padding);
  font-size: 0.8rem;
  line-height: 1.1;
}

:is(.tools, .actions) svg { width: min(var(--mark), 1.35rem); height: min(var(--mark), 1.35rem); }
.dab { aspect-ratio: 1; border-radius: 50%; background: var(--pink); font-size: var(--mark); }
.tools .hold { min-width: 4.25rem; }
.tools .mirror { min-width: 3.1rem; }
.tools .holding:enabled { background: #ffb3d9; }

/* On a tall screen as wide as a tablet (46rem is 736 pixels), the words share a row, and so do the
   tools. */

@media (aspect-ratio < 3 / 2) and (width >= 46rem) {
  main { grid-template: "header panel" auto "easel easel" minmax(20rem, 1fr) "tools actions" auto / 1fr 1fr; }
  main > header { align-content: start; }
  .tools, .actions { padding-block: 0.5rem 0.75rem; }
  .actions { justify-content: end; }
  :is(.tools, .actions) button { max-width: 3.75rem; }
}

/* On a wide screen, the picture fills the window, and the rest sits in its four corners. */

@media (aspect-ratio >= 3 / 2) {
  main { grid-template: "header . panel" 1fr "tools . actions" auto / minmax(0, 1fr) 88dvh minmax(0, 1fr); height: 100dvh; }
  #easel { grid-area: 1 / 1 / -1 / -1; }

  main > header, .panel, .tools, .actions { z-index: 1; background: none; pointer-events: none; }
  button { pointer-events: auto; }

  main > header, .panel { align-self: start; max-width: 22rem; }
  main > header { gap: var(--corner-header-gap); padding: var(--corner-header-padding); }
  .panel { justify-self: end; gap: 2dvh; width: 100%; padding: 3dvh; }
  .advice { height: auto; min-height: 3lh; }

  .tools, .actions { padding: var(--corner-tools-padding); }
  :is(.tools, .actions) button { flex: none; width: clamp(2.6rem, 4.6vw, 3.75rem); }
  .actions { align-items: end; justify-content: end; }

  /* The tools that would reach the ring go above the three widths. */
  .tools { flex-wrap: wrap-reverse; min-width: calc(3 * 2.6rem + 0.75rem + 6dvh); }

  /* 52rem is 832 pixels, so this is for phones such as 667 by 375 and 812 by 375, and not 844 by
     390. A long row of buttons would reach the ring, so Undo and Redo go above the others. */
  @media (width <= 52rem) {
    main > header { grid-template-columns: minmax(0, 1fr); }
    .starts button { max-width: 100%; white-space: normal; }
    .panel { grid-row: 1 / -1; min-width: min-content; }
    .actions { display: grid; grid-template-columns: repeat(3, auto); grid-row: 1 / -1; align-content: end; }
    .actions button:first-child { grid-column: 2; }
  }
}

/* Sizes for other screens. These move nothing from one part of the page to another. */

/* A tablet or a computer, of any shape. */

@media (width >= 46rem) and (height > 30rem) {
  :root { --mark: 2rem; }
}

/* A large wide window, from 1,120 by 576 pixels, which also has room for the line under the title. */

@media (aspect-ratio >= 3 / 2) and (width >= 70rem) and (height >= 36rem) {
  :root {
    --title-size: 3.1rem;
    --starts-gap: 0.55rem;
    --start-padding: 0.35rem 0.7rem;
    --start-size: 0.95rem;
    --advice-size: 1.25rem;
    --figures-height: 5.4rem;
    --figure-size: 1.8rem;
    --tools-gap: 0.55rem;
  }

  .sleeping { display: block; margin-top: 0.2em; font-size: 0.62em; }
  main > header p { display: block; }
}

/* Any phone that's held sideways, since 30rem is 480 pixels. The title and its buttons share the
   left side with up to three rows of tools. */

@media (aspect-ratio >= 3 / 2) and (height <= 30rem) {
  :root {
    --title-size: 1.2rem;
    --starts-gap: 0.35rem;
    --start-padding: 0.25rem 0.35rem;
    --start-size: 0.8rem;
    --tool-padding: 0.1rem 0;
    --corner-header-padding: 3dvh 3dvh 0;
    --corner-tools-padding: 0 3dvh 3dvh;
  }

  .heavy, .sleeping { white-space: nowrap; }

  /* The smallest of those, up to 704 pixels wide and under 360 tall. That's 568 by 320, or 667 by
     375 less a browser's bars. Buttons are taller for a finger, so six rows of them leave the title
     just one line. */
  @media (width <= 44rem) and (height < 22.5rem) and (pointer: coarse) {
    :root {
      --title-size: 1rem;
      --starts-gap: 0.25rem 0.35rem;
      --tools-gap: 0.25rem 0.35rem;
      --corner-header-gap: 0.25rem;
      --corner-header-padding: 0.3rem 3dvh;
      --corner-tools-padding: 0 3dvh 0.3rem;
    }

    h1 { white-space: nowrap; }
  }
}
