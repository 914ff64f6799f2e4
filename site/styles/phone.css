/* A narrow window, in which the plans are stacked. */

@media (width < 46rem) {
  .masthead {
    column-gap: 0;
  }

  .masthead h1 {
    font-size: 1.15rem;
  }

  .street {
    order: 1;
    flex-basis: 100%;
    justify-content: space-between;
  }

  .bar {
    flex-direction: column;
    align-items: stretch;
  }

  .tally,
  .tools {
    justify-content: space-between;
  }

  /* The plans are stacked here, so the notice stays in view over whichever is showing. */
  .plans {
    grid-template-columns: 1fr;
    gap: 0.6rem;
  }

  .controls {
    position: sticky;
    bottom: 0;
    gap: 0.1rem;
    margin-inline: -1rem;
    padding: 0.4rem 1rem;
    background: var(--paper);
  }

  .notice {
    min-height: 2.6em;
    font-size: 0.98rem;
    line-height: 1.3;
  }

  .tools button {
    padding-inline: 0.4rem;
  }

  .overlay {
    grid-area: 1 / 1 / 2 / 2;
  }
}
