@import "stet/look";
@palette { color: #ffd23f; gray: cool }

:root {
  --room: #0a0d1a;
  --panel: #12172b;
  --line: #262e4d;
  --faint: #97a3c4;
  --font-size: 15px;
}

body { margin: 0; background: var(--room); }

main {
  display: grid;
  grid-template:
    "toolbar toolbar" auto
    "panel about" auto
    "panel stage" minmax(0, 1fr)
    "panel ledger" auto
    / auto minmax(0, 1fr);
  height: 100dvh;
  background: var(--room);

  /* The look's controls are gray, and these make them blue like the water. */
  --background: var(--room);
  --card: var(--panel);
  --secondary: var(--line);
  --muted: var(--line);
  --accent: #38436e;
}

h2 { margin: 0; font-size: 0.8rem; font-weight: 500; color: var(--faint); }

/* The bar along the top */

.toolbar {
  grid-area: toolbar;
  display: flex;
  flex-wrap: wrap;
  align-items: center;
  gap: 0.5rem 1.25rem;
  padding: 0.6rem 1rem;
  border-bottom: 1px solid var(--line);
}

.toolbar .row { --gap: 0.35rem; }
.toolbar .transport { margin-left: auto; }
.toolbar .icon[aria-pressed="true"] { color: var(--primary); background: var(--line); }
.toolbar select { width: auto; }
h1 { margin: 0; font: 600 1.3rem/1 Georgia, "Liberation Serif", serif; }
h1 span { font-style: italic; font-weight: 400; color: var(--faint); }

/* The panel of tools */

.panel {
  grid-area: panel;
  display: flex;
  flex-direction: column;
  gap: 0.7rem;
  width: 20rem;
  padding: 0.9rem;
  overflow-y: auto;
  background: var(--panel);
  border-right: 1px solid var(--line);
}

/* Equal columns would be too narrow for the longer names. */
.tools { display: grid; grid-template-columns: repeat(9, auto); gap: 2px; }

.tools button {
  flex-direction: column;
  gap: 0.25rem;
  height: auto;
  min-width: 0;
  padding: 0.5rem 0 0.4rem;
  border: 0;
  font-size: 0.7rem;
  background: none;
  box-shadow: none;
}

.tools button:hover { background: var(--line); }
.tools button[aria-pressed="true"] { background: white; color: var(--room); }
.tools svg { width: 1.3rem; height: 1.3rem; }
.hint { margin: 0; font-size: 0.85rem; color: var(--faint); }

.chosen { display: flex; align-items: center; gap: 0.6rem; min-height: 2.6rem; margin-bottom: 0.6rem; }
.chosen input { flex: none; width: 6.4rem; padding-inline: 0; font-size: 1.1rem; font-weight: 700; text-align: center; }
.chosen .danger { font-size: 0.8rem; line-height: 1.3; }

.hundred { display: grid; grid-template-columns: repeat(10, 1fr); gap: 2px; }

.hundred button {
  display: block;
  padding: 0;
  overflow: hidden;
  border-radius: 4px;
  font-size: 0.75rem;
  line-height: 1.35rem;
  text-align: center;
  background: #1c2340;
}

.hundred button:hover { background: #38436e; }
.hundred button[aria-pressed="true"] { background: white; color: var(--room); font-weight: 700; }
.stripe { display: flex; width: 100%; gap: 1px; height: 4px; }
.stripe i { flex: 1; }

.prime-picker { display: grid; grid-template-columns: repeat(5, 1fr); gap: 0.4rem; }
.prime-picker button { padding: 0; border-radius: 1rem; background: none; }
.prime-picker .prime { display: block; width: 100%; border-radius: 1rem; line-height: 2.2rem; }
.prime-picker [aria-pressed="true"] .prime { outline: 2px solid white; outline-offset: 1px; }
.prime-picker [aria-pressed="false"] .prime { scale: 0.8; opacity: 0.6; }

.puzzle { padding-top: 0.7rem; border-top: 1px solid var(--line); }
.advice { display: grid; gap: 0.5rem; }
.puzzle p { margin: 0; font-size: 0.85rem; }

.reading {
  flex: none;
  display: grid;
  align-content: start;
  gap: 0.35rem;
  min-height: 10.5rem;
  margin-top: auto;
  padding: 0.8rem 0.9rem;
  border-radius: 10px;
  overflow-wrap: normal;
  background: var(--room);
}

.reading strong { font: 700 2rem/1.1 Georgia, "Liberation Serif", serif; font-variant-numeric: lining-nums; }
.reading strong.long { font-size: 1.1rem; }
.reading p { margin: 0; font-size: 0.85rem; }

/* The tank */

/* A teacher's question can have any number of lines, and words of any length. */
.about {
  grid-area: about;
  max-height: 30dvh;
  margin: 0;
  padding: 0.6rem 1rem 0;
  overflow-y: auto;
  overflow-wrap: anywhere;
  white-space: pre-wrap;
  text-align: center;
  color: var(--faint);
}

.stage { grid-area: stage; container-type: size; display: grid; place-items: center; }

.tank {
  position: relative;
  container-type: inline-size;
  width: min(100cqw, 100cqh * var(--aspect));
  aspect-ratio: var(--aspect);
}

canvas { position: absolute; inset: 0; width: 100%; height: 100%; touch-action: none; }
canvas:focus-visible { outline-offset: -3px; }
.no-gpu { position: absolute; inset: 45% 0 auto; text-align: center; }

.tag {
  position: absolute;
  transform: translate(-50%, -50%);
  font-size: max(1.3cqw, 9px);
  font-weight: 700;
  line-height: 1.4;
  white-space: nowrap;
  color: white;
  pointer-events: none;
}

.tag.stratum {
  padding: 0 0.45em;
  border-radius: 0.7em;
  background: rgb(10 13 26 / 0.78);
  transition: translate 0.8s, opacity 0.5s;
  @starting-style { opacity: 0; }
}

.tag.tap { font-size: max(1.55cqw, 10px); text-shadow: 0 0 0.3em var(--room); }

/* It's no wider than a jar, since jars can stand side by side. */
.tag.goal {
  display: flex;
  flex-wrap: wrap;
  justify-content: center;
  width: max-content;
  max-width: 14.5cqw;
  align-items: baseline;
  gap: 0.1em 0.35em;
  padding: 0.2em 0.9cqw 0.5em;
  border: 1px solid var(--faint);
  border-radius: 0.6em;
  font-weight: 400;
  background: rgb(10 13 26 / 0.85);
}

.tag.goal strong { font-size: 1.5em; }
.tag.goal strong.long { font-size: 1em; }
.tag.goal progress { width: 0; min-width: 100%; height: 0.4em; }
.tag.goal.met { border-color: var(--primary); box-shadow: 0 0 1.2em var(--primary); }

/* Products of primes */

.prime {
  display: inline-block;
  min-width: 1.6em;
  border-radius: 0.8em;
  line-height: 1.6;
  text-align: center;
  font-weight: 700;
  color: var(--room);
}

.power { white-space: nowrap; }
.power sup { margin-left: 0.15em; font-size: 0.85em; font-variant-numeric: tabular-nums; }
.times { color: var(--faint); }

.ledger {
  grid-area: ledger;
  display: flex;
  align-items: center;
  justify-content: center;
  gap: 1.25rem;
  min-height: 4rem;
  padding: 0.2rem 1rem;
}

.ledger h2 { flex: none; text-align: right; }
.ledger small { display: block; font-size: inherit; font-variant-numeric: tabular-nums; color: white; }
.ledger .product { line-height: 1.9; }

/* Eleven primes or more are set smaller, to fit. With a × between each two, the 11th is child 21. */
.ledger .product:has(.power:nth-child(21)) { font-size: 0.8rem; }

/* Dialogs */

.help, .share { background: var(--panel); }
.help h2, .share h2 { font-size: 1.2rem; font-weight: 700; color: white; }

/* Sharing */

.share { display: grid; grid-template-columns: minmax(0, 1fr); gap: 1rem; width: min(34rem, 92vw); }
.share > * { margin: 0; }
.share small { font-size: 0.8rem; }
.share small:not(.danger) { color: var(--faint); }
.share textarea { max-height: 30dvh; }
.share footer { display: flex; flex-direction: row; align-items: center; gap: 0.5rem; }
.share footer p { flex: 1; margin: 0; font-size: 0.85rem; }

/* How it works */

.help { width: min(38rem, 92vw); }
.help h2 { margin-bottom: 1rem; outline: none; }
.help dl.shortcuts { display: grid; grid-template-columns: 1fr 1fr; gap: 0 2rem; font-size: 0.85rem; }
.example { display: flex; align-items: center; justify-content: center; gap: 1rem; }
.example p { margin: 2px 0; padding: 0.4rem 0.8rem; border-radius: 8px; background: var(--room); white-space: nowrap; }
.example strong { display: inline-block; width: 2rem; font-size: 1.2rem; }

/* A short window, in which the pickers give up room so that the reading stays in sight */

@media (min-width: 761px) and (481px <= height <= 700px) {
  .panel section:has(.hundred) { display: flex; flex-direction: column; min-height: 6rem; }
  .hundred { grid-auto-rows: max-content; overflow-y: auto; }
  .prime-picker { grid-template-columns: repeat(9, 1fr); gap: 0.3rem; }
  .prime-picker .prime { line-height: 1.7rem; }
  .reading { min-height: 0; }
}

/* A narrow window, which has the panel below the tank, and scrolls */

@media (max-width: 760px), (max-height: 480px) {
  main {
    position: relative; /* The verdict is placed in this grid. */
    grid-template: "toolbar" "about" "stage" "ledger" "panel" 1fr / minmax(0, 1fr);
    height: auto;
    min-height: 100dvh;
  }

  .toolbar { padding-inline: 0.5rem; }
  .toolbar .row { --gap: 0.2rem; }
  .toolbar .transport { margin-left: 0; font-size: 0.85rem; }
  .toolbar .transport button:not(.icon) { padding-inline: 0.4rem; font-size: 0.78rem; }
  .toolbar .icon { width: 1.7rem; min-width: 0; }
  .toolbar .transport button:not(.icon) svg { display: none; }
  .about { font-size: 0.85rem; }

  /* The tank leaves room for a line of the question, and isn't cut when a scroll is rounded. */
  .stage { height: min(100vw / var(--aspect), 92dvh, 100dvh - 2.1rem); scroll-margin-bottom: 1px; }
  .ledger { gap: 0.75rem; font-size: 0.85rem; }

  /* The tank would jump if the browser held the panel still as the page changed above it. */
  .panel { width: auto; border: 0; overflow-anchor: none; }

  /* The reading stays in sight of the tank. Its height is fixed, so the picker below holds still. */
  .tools { order: -2; }
  .reading { order: -1; height: 8.5rem; min-height: 0; margin: 0; padding-block: 0.5rem; gap: 0.2rem; overflow-y: auto; }
  .reading strong { font-size: 1.4rem; }
  .hundred button { line-height: 1.9rem; }
}

/* A phone, where the only room for Share is beside the title, and the help's example is tight */

@media (max-width: 480px) {
  .toolbar { position: relative; }
  .share-button { position: absolute; top: 0.25rem; right: 0.5rem; height: 1.9rem; min-height: 0; padding-block: 0; font-size: 0.78rem; }
  .example { gap: 0.3rem; }
  .example p { padding-inline: 0.35rem; }
}

/* The verdict, which is "Solved!" and "Next puzzle" */

.verdict { display: grid; gap: 0.5rem; }
.verdict strong { font: 700 1.6rem/1.2 Georgia, "Liberation Serif", serif; color: var(--primary); }

/* The advice keeps its room, since a tank that's been scrolled to would jump if the page shrank. */
.verdict + .advice { visibility: hidden; }

/* A wide window doesn't scroll, so there the verdict takes the advice's room in the panel. */
@media (width > 760px) and (height > 480px) {
  .verdict + .advice { height: 0; overflow: hidden; }
}

/* In a narrow window it's at the tank's right, above any jar. */
@media (max-width: 760px), (max-height: 480px) {
  .verdict {
    position: absolute;
    grid-area: stage;
    inset: auto 0.5rem 40% auto;
    z-index: 1;
    padding: 0.5rem;
    border-radius: 10px;
    text-align: center;
    background: var(--panel);
  }
}

/* One that's upright has room for it just below the tank. */
@media (max-width: 760px) and (min-height: 500px) and (max-aspect-ratio: 3 / 4) {
  main:has(.verdict) .stage { margin-bottom: 3rem; }
  .verdict { inset: auto 0.5rem 0; display: flex; align-items: center; justify-content: center; gap: 1rem; height: 3rem; padding: 0; }
}
