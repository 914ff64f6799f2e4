/* The row of cottages. */

.street {
  display: flex;
  gap: 0.15rem;
}

.cottage {
  width: 2.15rem;
  padding: 0 0.1rem 0.1rem;
  border-bottom: 3px solid transparent;
  border-radius: 0;
  cursor: pointer;
}

.cottage[aria-current="true"] {
  border-bottom-color: var(--primary-text);
  background: none;
}

.cottage svg {
  display: block;
  width: 100%;
  height: auto;
  stroke: light-dark(#4a3a3c, #a99b98);
  stroke-width: 1.2;
  stroke-linejoin: round;
}

.cottage .front {
  fill: light-dark(#fffaf0, #35303a);
}

.cottage .gable {
  fill: #8490ad;
}

.cottage text {
  fill: var(--foreground);
  stroke: none;
  font: 700 15px var(--serif);
  text-anchor: middle;
}

.cottage.lit .front {
  fill: #ffe39a;
}

.cottage.lit text {
  fill: #2b1f20;
}

.cottage.gilded .gable {
  fill: #e0a020;
}
