/* The page round the plans. */

/* It stays wide enough for the masthead to be one line, even when the plans are small. */
.page {
  max-width: max(62rem, 2 * var(--plan-width) + 3.25rem);
  margin-inline: auto;
  padding: 0.6rem 1rem 1rem;
}

.masthead {
  display: flex;
  flex-wrap: wrap;
  align-items: center;
  gap: 0.25rem 1rem;
  padding-bottom: 0.5rem;
  border-bottom: 3px double var(--border);
}

.masthead h1 {
  margin: 0 auto 0 0;
  font-size: 1.55rem;
  font-style: italic;
  font-weight: 600;
}

/* The masthead has no room for both of its labels. */
@media (width < 62rem) {
  .masthead .widest-only {
    display: none;
  }
}

.bar {
  display: flex;
  align-items: center;
  justify-content: space-between;
  gap: 0.5rem 1.5rem;
  padding-block: 0.55rem;
}

.brief {
  gap: 0;
  min-width: 0;
  overflow-wrap: anywhere;
}

.brief h2 {
  color: var(--primary-text);
  font-size: 1.35rem;
}

.brief p {
  margin: 0;
  color: var(--foreground);
  font: 1.05rem / 1.3 var(--serif);
}

.tally,
.tools {
  display: flex;
  flex: none;
  align-items: center;
}

.own-tools {
  margin-inline-start: auto;
}

.tools [aria-pressed="true"]:not(:hover) {
  background: none;
}

.goals {
  margin: 0;
  padding: 0;
  list-style: none;
}

.goals li {
  display: flex;
  align-items: center;
  gap: 0.4rem;
  margin: 0;
}

.goals .met {
  color: light-dark(#246b3a, #8fd6a0);
}

.pulls {
  display: grid;
  min-width: 5.8rem;
  margin: 0 0 0 1rem;
  border-inline-start: 1px solid var(--border);
  text-align: end;
}

.pulls strong {
  font: 600 1.25rem var(--serif);
}

.plans {
  position: relative;
  display: grid;
  grid-template-columns: repeat(2, minmax(0, var(--plan-width)));
  justify-content: center;
  gap: 1.25rem;
}

/* A sentence of two lines takes no more room than the buttons do. */
.controls .bar {
  min-height: 3.35rem;
  padding-block: 0.3rem;
}

.notice {
  margin: 0;
  font: 1.1rem var(--serif);
}

.notice.refusal {
  color: light-dark(#b01c0e, #ff9585);
  font-weight: 600;
}

/* The plans give up the room that this takes. */
.saving {
  display: flex;
  flex-wrap: wrap;
  gap: 0 0.6rem;
  margin: 0;
  padding-top: 0.25rem;
  color: light-dark(#8a4b00, var(--gold));
  font-size: 0.9rem;
  line-height: 1.25rem;
}

:root:has(.saving) {
  --warning-height: 1.5rem;
}

.advice {
  width: 36rem;
  overflow-wrap: anywhere;
}

.advice h2 {
  color: var(--primary-text);
  font-size: 1.5rem;
  outline: none;
}

.advice > :is(p:not(.muted), ul) {
  font: 1.08rem / 1.4 var(--serif);
}

.advice li + li {
  margin-top: 0.4rem;
}

.advice .shortcuts {
  display: block;
  columns: 2;
  column-gap: 2rem;
}
