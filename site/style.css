@import "stet/look";

@palette { color: #0b7a6b; gray: warm; buttons: ink }

:root {
  --font-heading: Charter, "Bitstream Charter", "Iowan Old Style", Georgia, "Liberation Serif", serif;
  --font-size: 15px;
  --radius: 8px;

  --paper: light-dark(#f6f2ea, #151412);
  --track: light-dark(#f1ede4, #272521);
  --meeting: light-dark(#33406b, #93a2e0);
  --scrap: light-dark(#ee7b30, #f08a45);
  --focus: light-dark(#35ad97, #35ad97);
  --hatch: repeating-linear-gradient(135deg, #161310 0 1.5px, #fffdf8 1.5px 4px);
}

html,
body {
  background: var(--paper);
}

/* Whatever stands for one use of time takes its colours from these. */
.use-meeting { --use: var(--meeting); --use-text: var(--meeting) }
.use-scrap { --use: var(--scrap); --use-text: light-dark(#b4480a, #f59a5c) }
.use-focus { --use: var(--focus); --use-text: light-dark(#0b7263, #56cdb7) }
.use-off { --use: transparent }
.protected-key { --use: var(--hatch) }

.key::before {
  content: "";
  display: inline-block;
  width: 0.7em;
  height: 0.7em;
  margin-right: 0.45em;
  border-radius: 2px;
  background: var(--use);
}

/* The colours of the pictures and their keys are what they say, so forced colours leave them be. */
.heat-map,
.scale span,
.letter,
.day-strip,
.split-bar,
.cost,
.key::before {
  forced-color-adjust: none;
}

main {
  display: grid;
  grid-template-columns: minmax(0, 1fr);
  gap: 16px;
  max-width: 1480px;
  margin: 0 auto;
  padding: 24px clamp(12px, 2vw, 32px) 48px;
}

.masthead {
  display: grid;
  grid-template-columns: minmax(0, 1fr) minmax(0, 1fr);
  gap: 20px 48px;
  align-items: end;
}

.masthead .stack {
  --gap: 8px;
}

.masthead h1 {
  font-size: clamp(1.9rem, 3.1vw, 2.8rem);
  line-height: 1.05;
  letter-spacing: -0.02em;
}

.masthead h1 + p {
  max-width: 38rem;
  color: var(--muted-foreground);
}

/* The word has snapped in two, as a day does. */
.broken {
  color: var(--scrap);
}

.broken span {
  display: inline-block;
  margin-left: 0.05em;
  transform: translateY(0.09em) rotate(9deg);
}

.toolbar {
  display: flex;
  flex-wrap: wrap;
  align-items: center;
  gap: 10px 12px;
}

.toolbar > * {
  max-width: 100%;
}

.board {
  display: grid;
  grid-template-columns: minmax(0, 29fr) minmax(0, 41fr) minmax(0, 30fr);
  gap: 16px;
}

.panel {
  display: flex;
  flex-direction: column;
  gap: 10px;
  min-width: 0;
  padding: 16px;
  border: 1px solid var(--border);
  border-radius: 12px;
  background: var(--card);
}

.panel :is(tr, th) {
  --row-background: var(--card);
}

.panel th {
  background: var(--card);
}

.panel h2 {
  font: 700 1.35rem/1.2 var(--font-heading);
}

.panel hgroup p {
  font-size: 0.85rem;
}

/* The toasts keep clear of the buttons at the right of the board and the plan. */
.toasts {
  --toasts-inset: auto auto 1rem 1rem;
}

/* A message can name any number of meetings, and mustn't push its own buttons off the screen. */
.toast > span {
  max-height: 40dvh;
  overflow-y: auto;
}

/* views/ranking.stet scrolls to the selected meeting at this width. */
@media (max-width: 1199px) {
  .board {
    grid-template-columns: minmax(0, 2fr) minmax(0, 3fr);
  }

  #meeting {
    grid-column: 1 / -1;
  }
}

@media (max-width: 900px) {
  .masthead,
  .board {
    grid-template-columns: minmax(0, 1fr);
  }
}

@media (prefers-reduced-motion: reduce) {
  * {
    transition: none !important;
  }
}
