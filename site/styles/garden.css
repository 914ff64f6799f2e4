/* The garden at dusk, and the windows that open on it. */

.gravel {
  fill: #6c9460;
}

.paving {
  fill: #9aae8c;
}

.bush {
  fill: #2f5c3c;
  stroke: #264d33;
}

.crown {
  fill: #3b6f45;
}

.footprint {
  fill: rgb(255 255 255 / 0.03);
  stroke: #7779a8;
  stroke-dasharray: 3 6;
}

.window * {
  transform-box: fill-box;
  transition: rotate var(--pace-time), opacity var(--pace-time);
}

.lamplight {
  fill: #ffd97a;
  opacity: 0;
}

.open .lamplight {
  opacity: 0.75;
}

.pane {
  fill: #a8d8ee;
  stroke: #fff6e0;
  stroke-width: 1.5;
}

.pane.west {
  transform-origin: left;
}

.pane.east {
  transform-origin: right;
}

.open .pane.west {
  rotate: -108deg;
}

.open .pane.east {
  rotate: 108deg;
}
