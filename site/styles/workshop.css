/* Building a house: its words, the tools and the plan that they're used on. */

.words {
  display: grid;
  flex: 1;
  grid-template-columns: 2fr 3fr;
  gap: 0.4rem 1rem;
}

.words label {
  display: flex;
  align-items: center;
  gap: 0.5rem;
  font: 600 1rem var(--serif);
}

.words input {
  flex: 1;
  width: 0;
  font: 1.05rem var(--serif);
}

.words .title input {
  color: var(--primary-text);
  font-weight: 600;
}

/* With no caption above it, the plan can be a little larger than those that are played on. */
.bench {
  display: grid;
  grid-template-columns: minmax(22rem, 1fr) minmax(0, calc(var(--plan-width) + 2.6rem));
  align-items: center;
  gap: 1.25rem;
  max-width: calc(var(--plan-width) + 40rem);
  margin-inline: auto;
  scroll-margin-bottom: 6.5rem;
}

.toolbox {
  container-type: inline-size;
  display: grid;
  gap: 0.4rem;
}

.toolbox fieldset {
  display: grid;
  grid-template-columns: repeat(6, minmax(0, 1fr));
  gap: 0.2rem;
  margin: 0;
  padding: 0;
  border: 0;
}

.toolbox .kinds {
  grid-template-columns: repeat(9, minmax(0, 1fr));
}

.toolbox legend {
  margin: 0;
  padding: 0 0 0.15rem;
  font: 600 1rem var(--serif);
}

.toolbox .choice {
  position: relative;
  display: grid;
  grid-template-columns: 100%;
  align-content: start;
  justify-items: center;
  gap: 0.15rem;
  padding: 0.25rem 0 0.15rem;
  border-radius: 0.4rem;
  font: 0.85rem / 1.1 var(--serif);
  text-align: center;
  cursor: pointer;
}

.choice span {
  grid-area: auto;
  justify-self: center;
}

.choice input {
  position: absolute;
  inset: 0;
  z-index: 1;
  width: 100%;
  height: 100%;
  margin: 0;
  opacity: 0;
  cursor: pointer;
}

.choice:hover {
  background: light-dark(#efe3c9, #2c2731);
}

.choice:has(:checked) {
  background: light-dark(#ffe9b3, #4a3b22);
  box-shadow: inset 0 0 0 2px #b98a2e;
}

.choice:has(:focus-visible) {
  outline: 2px solid var(--primary-text);
}

.choice svg {
  width: 2.1rem;
  height: 2.1rem;
}

.choice .swatch {
  width: 3.6rem;
  height: 1.8rem;
  border-radius: 0.25rem;
  box-shadow: 0 0 0 1px rgb(43 31 32 / 0.35);
}

.changes .choice svg {
  width: 1.6rem;
  height: 1.6rem;
}

.choice .turned {
  rotate: 90deg;
}

.toolbox .turning {
  align-self: center;
  gap: 0.35rem;
  font: 0.85rem / 1.1 var(--serif);
}

@container (width < 31rem) {
  .toolbox fieldset {
    gap: 0;
  }

  .toolbox .kinds {
    grid-template-columns: repeat(9, auto);
  }

  .kinds span {
    width: min-content;
  }

  .toolbox :is(.choice, .turning) {
    font-size: 0.68rem;
  }

  .choice svg,
  .changes .choice svg {
    width: 1.4rem;
    height: 1.4rem;
  }

  .choice .swatch {
    width: 2.7rem;
    height: 1.35rem;
  }
}

/* A touch that began on a piece wouldn't be heard once that piece had been drawn afresh. */
.board .contents * {
  pointer-events: none;
}

/* Quick taps don't zoom. board.stet stops one finger from scrolling. */
.board .contents {
  cursor: crosshair;
  touch-action: manipulation;
  border-radius: inherit;
  outline: none;
  scroll-margin-bottom: 6.5rem;
}

.board .contents:focus-visible {
  outline: 3px solid var(--gold);
  outline-offset: -3px;
}

.gridlines {
  stroke: rgb(43 31 32 / 0.16);
}

.cursor {
  fill: none;
  stroke: #2f6fd6;
  stroke-width: 3.5;
  filter: drop-shadow(0 0 1.5px white);
  opacity: 0;
  pointer-events: none;
}

.cursor .target {
  stroke-width: 2.5;
  stroke-dasharray: 6 4;
}

.cursor.carrying,
.contents:focus-visible .cursor {
  opacity: 1;
}

@media (hover: hover) {
  .contents:hover .cursor {
    opacity: 1;
  }
}

/* A strip with no cord has just the ghost of a tassel. */
.board .cord {
  background: none;
}

.cord[aria-pressed="false"] svg {
  fill: transparent;
  stroke: #8f91c0;
  stroke-width: 1.2;
  stroke-dasharray: 3 3;
}

.cord[aria-pressed="false"] text {
  fill: #b4b5d6;
  font-weight: 400;
}

.cord[aria-pressed="false"] .fringe {
  display: none;
}
