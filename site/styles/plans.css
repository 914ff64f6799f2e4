/* The two plans. They have the same colors in light and dark, as a painted board would. */

.textures {
  position: absolute;
  width: 0;
  height: 0;
}

.plan {
  --pace-time: 110ms;
  --easing: linear;
  margin: 0;
  min-width: 0;
}

.plan.folding {
  --pace-time: 450ms;
  --easing: ease-in-out;
}

.plan figcaption {
  display: flex;
  align-items: baseline;
  justify-content: space-between;
  margin: 0;
  padding: 0 0.4rem 0.2rem;
}

.plan figcaption h3 {
  color: var(--foreground);
  font-size: 1rem;
}

.plan figcaption p {
  font: italic 1rem var(--serif);
}

.sheet {
  position: relative;
  overflow: hidden;
  border-radius: 0.7rem;
  box-shadow: 0 0.3rem 1rem rgb(40 25 10 / 0.25);
  user-select: none;
}

.plan-inside .sheet {
  background: radial-gradient(#37395e, #21223b);
}

.plan-outside .sheet {
  background: #4f7d4e;
}

.sheet > svg {
  display: block;
  width: 100%;
  will-change: transform;
}

.sheet > .contents {
  position: absolute;
  inset: 0;
}

.sheet text {
  font-family: var(--serif);
  text-anchor: middle;
  dominant-baseline: central;
}

.placed,
.fading,
.room-name,
.ruler {
  transition: transform var(--pace-time) var(--easing), opacity var(--pace-time);
}

.gone {
  opacity: 0;
}

.outer-wall {
  fill: #6b534d;
}

.roof {
  fill: url(#texture-roof);
  opacity: 0.5;
}

.room-name {
  fill: #4a3527;
  font-size: 16px;
  font-style: italic;
  font-weight: 600;
}

.room-name.in-parlor,
.room-name.in-library,
.plan-outside .room-name {
  fill: #fff6e0;
  stroke: rgb(43 31 32 / 0.55);
  stroke-width: 3;
  stroke-linejoin: round;
  paint-order: stroke;
}

.room-name.in-parlor {
  font-size: 21px;
}

.ruler {
  fill: #b4b5d6;
  font-size: 14px;
}

.plan-outside .ruler {
  fill: #eef5dc;
}

.artwork {
  stroke: #2b1f20;
  stroke-width: 1.2;
}

/* A finger drags a piece, and scrolls the page from anywhere else. Chromium ignores touch-action on
   an element that's inline, as those in an SVG are. */
.piece {
  display: block;
  cursor: grab;
  touch-action: none;
  pointer-events: all;
}

.goal {
  fill: rgb(47 111 214 / 0.6);
  stroke: white;
  stroke-width: 2.5;
}

.stretch,
.culprit,
.goal {
  pointer-events: none;
}

.stretch {
  fill: rgb(255 246 224 / 0.12);
  stroke: #fff6e0;
  stroke-width: 1.6;
  stroke-dasharray: 5 4;
}

@media (prefers-reduced-motion: reduce) {
  .plans * {
    animation: none !important;
    transition: none !important;
  }
}
