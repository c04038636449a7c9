@import "stet/look";

@palette { color: #d9b36a; gray: warm }

:root {
  --font-heading: "Iowan Old Style", "Palatino Linotype", Palatino, "Book Antiqua", Georgia, serif;
  --radius: 12px;
  --night: #131114;
  --brass: #d9b36a;
  --ink: #efe6d6;
  --faint-ink: #aaa092;
  background: var(--night);
}

body { margin: 0; background: var(--night) }

main {
  display: grid;
  grid-template: "stage header" auto "stage panel" auto / minmax(0, 1fr) 24rem;
  min-height: 100dvh;
  overflow: clip;
  color: var(--ink);
  background: radial-gradient(circle at 38% 42%, #2b2322, var(--night) 70%);
}

main > header { grid-area: header; align-self: end; padding: 1.5rem 2.5rem 1.4rem 0.5rem }
main > header p { margin: 0.7rem 0 0; color: var(--faint-ink); font-size: 0.92rem }
main > header em { color: var(--brass); font-style: normal }
h1 { font-size: 1.9rem; font-weight: 400; line-height: 1.1; letter-spacing: -0.01em }

.stage {
  position: sticky;
  top: 0;
  grid-area: stage;
  display: grid;
  place-items: center;
  height: 100dvh;
  container-type: size;
}

.panel {
  grid-area: panel;
  display: grid;
  gap: 1.4rem;
  align-content: start;
  padding: 0 2.5rem 1.5rem 0.5rem;
}

.controls { display: flex; flex-wrap: wrap; gap: 0.8rem 0.5rem }
.controls > :first-child { flex-basis: 100% }
.controls > .primary { flex: 1 0 auto }

.controls button {
  height: 3.4rem;
  padding-inline: 1.1rem;
  font-size: 1rem;
  touch-action: none;
  user-select: none;
  -webkit-user-select: none;
}

.controls button[aria-pressed="true"] { translate: 0 2px; filter: brightness(0.85) }
.controls kbd { border: 1px solid; color: inherit; background: none; box-shadow: none; opacity: 0.7 }

.choices { display: flex; flex-wrap: wrap; gap: 0.5rem }
.choices > :first-child { flex: 1 }
.choices button { min-height: 2.6rem }

/* "Start over" has its room in this row, so the brush's button doesn't move as it appears. */
.choices.minor { margin-top: -0.7rem }
.choices.minor > * { flex: none }

.panel footer { display: flex; gap: 1rem; align-items: center; justify-content: space-between; margin-top: -0.6rem }
.panel footer button { flex: none; color: var(--faint-ink); background: none }
h1:focus { outline: none }

dialog.pictures {
  --paper: #221e1a;
  width: 42rem;
  max-width: calc(100vw - 1rem);
  padding: clamp(0.75rem, 4vw, 1.5rem);
  scroll-padding-top: 5rem;
  color: var(--ink);
  background: var(--paper);
}

@media (hover: none) {
  .controls kbd { display: none }
}

/* On an upright screen, the tray comes between the words and the buttons. */
@media (max-aspect-ratio: 1/1), (max-width: 600px) {
  main { grid-template: "header" auto "stage" auto "panel" 1fr / minmax(0, 1fr) }
  main > header, .panel { justify-self: center; width: min(100%, 36rem) }
  main > header { padding: 1rem 1.25rem 0 }
  main > header p { margin-top: 0.4rem; font-size: 0.85rem }
  h1 { font-size: 1.5rem }
  .stage { position: relative; height: min(100vw, 56svh) }
  .panel { gap: 1rem; padding: 0 1.25rem 1.5rem }
}
