/* In a window that may have to scroll, the notice stays in view over whatever is showing. */
@media (width < 60rem) or (height < 36rem) {
  .controls {
    position: sticky;
    bottom: 0;
    margin-inline: -1rem;
    padding-inline: 1rem;
    background: var(--paper);
  }
}

/* A narrow window, in which the plans are stacked. */
@media (width < 46rem) {
  .masthead {
    column-gap: 0;
  }

  .masthead h1 {
    font-size: min(1.15rem, 4.7vw);
  }

  .street {
    order: 1;
    flex-basis: 100%;
    justify-content: space-between;
  }

  .bar {
    flex-direction: column;
    align-items: stretch;
  }

  .tally,
  .tools {
    justify-content: space-between;
  }

  .own-tools {
    justify-content: start;
    margin: -0.4rem;
  }

  .plans {
    grid-template-columns: 1fr;
    gap: 0.6rem;
  }

  .controls .bar {
    gap: 0.1rem;
    padding-block: 0.4rem;
  }

  .notice {
    min-height: 2.6em;
    font-size: 0.98rem;
    line-height: 1.3;
  }

  .tools button {
    padding-inline: 0.4rem;
  }

  .overlay {
    grid-area: 1 / 1 / 2 / 2;
  }

  .workshop > .bar {
    flex-direction: row;
    align-items: center;
    gap: 0;
  }

  .words {
    grid-template-columns: 1fr;
  }

  .bench {
    grid-template-columns: minmax(0, 1fr);
    gap: 0.4rem;
  }

  .toolbox {
    gap: 0.1rem;
  }

  .toolbox legend {
    position: absolute;
    clip-path: inset(50%);
  }
}
