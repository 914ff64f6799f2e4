@import "stet/look";
@import "./styles/plans.css";
@import "./styles/cords.css";
@import "./styles/garden.css";

@palette { color: #9c3540; gray: warm }

:root {
  --serif: "Iowan Old Style", "Palatino Linotype", Palatino, "Book Antiqua", Georgia, "Liberation Serif", serif;
  --font-heading: var(--serif);
  --paper: light-dark(#f7f0e1, #1d1a20);
  --gold: #f2bd55;
  --alarm: #ff5a47;

  /* Each plan is as large as lets the whole game fit in the window. */
  --plan-width: clamp(22rem, 100dvh - 15.5rem, 50rem);
}

html,
body {
  background: var(--paper);
}

h2,
h3 {
  font-family: var(--serif);
}

.page {
  max-width: calc(2 * var(--plan-width) + 3.25rem);
  margin-inline: auto;
  padding: 0.6rem 1rem 1rem;
}

.masthead {
  display: flex;
  flex-wrap: wrap;
  align-items: center;
  gap: 0.25rem 1rem;
  padding-bottom: 0.5rem;
  border-bottom: 3px double var(--border);
}

.masthead h1 {
  margin-inline-end: auto;
  font-size: 1.55rem;
  font-style: italic;
  font-weight: 600;
}

.brief h2 {
  font-size: 1.2rem;
}

.plans {
  display: grid;
  grid-template-columns: 1fr 1fr;
  gap: 1.25rem;
}

.notice {
  font: 1.1rem var(--serif);
}

.notice.refusal {
  color: light-dark(#b01c0e, #ff9585);
  font-weight: 600;
}
