@import "stet/look";
@import "./styles/page.css";
@import "./styles/plans.css";
@import "./styles/cords.css";
@import "./styles/garden.css";
@import "./styles/cottages.css";
@import "./styles/finish_card.css";
@import "./styles/shelf.css";
@import "./styles/workshop.css";
@import "./styles/phone.css";

@palette { color: #9c3540; gray: warm }

:root {
  --serif: "Iowan Old Style", "Palatino Linotype", Palatino, "Book Antiqua", Georgia, "Liberation Serif", serif;
  --font-heading: var(--serif);
  --paper: light-dark(#f7f0e1, #1d1a20);
  --gold: #f2bd55;
  --alarm: #ff5a47;

  /* Each plan is as large as lets the whole game fit in the window. */
  --plan-width: clamp(20rem, 100dvh - 14.5rem - var(--warning-height, 0rem), 50rem);
}

html,
body {
  background: var(--paper);
}

h2,
h3 {
  font-family: var(--serif);
}
