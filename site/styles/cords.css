/* The cords, and the marks that show what pulling one would do. */

.string,
.seam {
  fill: none;
  transition: d var(--pace-time) var(--easing), opacity var(--pace-time), stroke var(--pace-time);
}

.string {
  stroke: #d9cdb4;
  stroke-width: 2.5;
  stroke-linecap: round;
}

.string.taut {
  stroke: var(--gold);
}

.seam {
  stroke: #ffd97a;
  stroke-width: 3;
  stroke-dasharray: 7 5;
  filter: drop-shadow(0 0 1.5px #4a2a00);
}

.cord {
  --silk: #f3e9d2;
  position: absolute;
  width: 6.33%;
  min-width: 0;
  min-height: 0;
  aspect-ratio: 1;
  padding: 0;
  border-radius: 50%;
  background: none;
  translate: -50% -50%;
  cursor: pointer;
}

/* The fringe can be pressed too. */
.cord::before {
  content: "";
  position: absolute;
  inset: 0 0 -45%;
}

.cord.on-row::before {
  inset: 0 0 0 -45%;
}

.cord.beckoning::after {
  content: "";
  position: absolute;
  inset: 10%;
  border: 2px solid var(--gold);
  border-radius: 50%;
  pointer-events: none;
  animation: beckon 1.8s infinite;
}

@keyframes beckon {
  to { opacity: 0; transform: scale(2.2) }
}

.cord:focus-visible {
  outline: 2px solid white;
  outline-offset: -2px;
}

.cord svg {
  display: block;
  width: 100%;
  height: 100%;
  overflow: visible;
  fill: var(--silk);
  stroke: #21223b;
  stroke-width: 0.8;
  transition: scale 150ms;
}

.cord:hover svg {
  scale: 1.12;
}

.cord text {
  fill: #2b1f20;
  stroke: none;
  font-size: 17px;
  font-weight: 700;
}

.cord.on-row .fringe {
  rotate: 90deg;
}

.cord.tucked {
  --silk: var(--gold);
}

.cord.snagged circle {
  stroke: var(--alarm);
  stroke-width: 3.5;
}

.strip-mark {
  fill: #fff3c4;
  opacity: 0.42;
}

.strip-mark.refused {
  fill: var(--alarm);
}

.culprit {
  animation: flinch 350ms;
}

.culprit .ring {
  fill: none;
  stroke: #ff2e1a;
  stroke-width: 4;
  filter: drop-shadow(0 0 2px white);
}

.culprit .tag {
  fill: #c41f10;
  stroke: white;
}

.culprit text {
  fill: white;
  font-size: 15px;
  font-weight: 700;
}

@keyframes flinch {
  25% { translate: -3px 0 }
  75% { translate: 3px 0 }
}
