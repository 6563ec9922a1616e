.controls {
  grid-area: controls;
  display: grid;
  gap: 0.55rem;
  padding: 1rem 1.25rem 1.25rem;
  border-top: 1px solid var(--rule);
}

.styles {
  display: grid;
  grid-template-columns: repeat(4, 1fr);
  gap: 0.4rem;
}

.styles button {
  flex-direction: column;
  gap: 0.1rem;
  height: auto;
  padding: 0.45rem 0;
  background: var(--paper-light);
}

.styles button[aria-pressed="true"] {
  border-color: var(--wine);
  box-shadow: 0 0 0 1px var(--wine);
  color: var(--wine);
}

.styles svg {
  width: 2.75rem;
  height: 1.4rem;
  fill: none;
  stroke: currentColor;
  stroke-width: 1.8;
  stroke-linecap: round;
  stroke-linejoin: round;
}

.advice {
  margin: 0;
  text-align: center;
}

.jack-advice {
  min-height: 1lh;
  margin: 0;
  color: var(--muted-foreground);
  text-align: center;
}

.jack-advice:has(strong) {
  color: var(--wine);
}

.dial {
  display: grid;
  grid-template-columns: 4.2rem minmax(0, 1fr) 4.6rem;
  align-items: center;
  gap: 0.4rem;
}

.dial > * {
  grid-column: auto;
}

.reading {
  font-weight: 400;
  font-variant-numeric: tabular-nums;
  text-align: end;
  white-space: nowrap;
}

.throw {
  height: 3rem;
  margin-top: 0.3rem;
  font-size: 1.1rem;
}

.ending {
  display: grid;
  place-content: start end;
  font-size: 0.8rem;
  font-weight: 700;
  line-height: 1.15;
  text-align: center;
}

.ending button {
  margin-top: 0.15rem;
  background: var(--paper-light);
  box-shadow: 0 0 0 1px var(--rule);
}
