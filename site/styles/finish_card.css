/* The card that a finished house shows, and the notes that rise from its piano. */

/* This lies over the outside plan's sheet. */
.overlay {
  container-type: inline-size;
  position: absolute;
  grid-area: 1 / 2 / 2 / 3;
  inset: auto 0 0;
  aspect-ratio: 1;
  pointer-events: none;
}

/* The part of the sheet beyond the piano. A card that's too tall spills away from the piano. */
.clearing {
  position: absolute;
  inset: auto 0 0;
  display: flex;
  flex-direction: column;
}

.clearing.north {
  inset: 0 0 auto;
  flex-direction: column-reverse;
}

.finish {
  display: grid;
  flex: none;
  gap: 0.5rem;
  width: min(23rem, 92%);
  margin: auto;
  padding: 1.6rem 1rem;
  border-radius: 0.5rem;
  outline: 3px double #b98a2e;
  outline-offset: -9px;
  background: var(--paper);
  box-shadow: 0 1rem 3rem rgb(0 0 0 / 0.5);
  text-align: center;
  pointer-events: auto;
  animation: arrive 500ms 350ms backwards;
}

.finish h3 {
  margin: 0;
  color: var(--primary-text);
  font-size: 1.8rem;
  font-style: italic;
}

.finish p {
  margin: 0;
  font: 1.1rem var(--serif);
}

.finish .row {
  justify-content: center;
  margin-top: 0.5rem;
}

@container (width < 31rem) {
  .finish {
    gap: 0;
    padding: 0.9rem;
    outline-offset: -7px;
  }

  .finish h3 {
    font-size: 1.3rem;
  }

  .finish p {
    font-size: 0.95rem;
  }

  .finish .row {
    margin-top: 0.3rem;
  }
}

.note {
  fill: #ffe39a;
  stroke: #2b1f20;
  stroke-width: 0.8;
  translate: 0 -30px;
  pointer-events: none;
  animation: drift 2.6s ease-out infinite;
}

@keyframes drift {
  from { opacity: 0; translate: 0 0 }
  20%, 60% { opacity: 1 }
  to { opacity: 0; translate: 10px -70px }
}

@keyframes arrive {
  from {
    opacity: 0;
  }
}
