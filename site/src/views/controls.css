.controls {
  grid-area: controls;
  display: grid;
  gap: 0.55rem;
  padding: 1rem 1.25rem 1.25rem;
  border-top: 1px solid var(--rule);
}

.styles {
  display: grid;
  grid-template-columns: repeat(4, 1fr);
  gap: 0.4rem;
}

.styles button {
  flex-direction: column;
  gap: 0.1rem;
  height: auto;
  padding: 0.45rem 0;
  background: var(--paper-light);
}

.styles button[aria-pressed="true"] {
  border-color: var(--wine);
  box-shadow: 0 0 0 1px var(--wine);
  color: var(--wine);
}

.styles svg {
  width: 2.75rem;
  height: 1.4rem;
  fill: none;
  stroke: currentColor;
  stroke-width: 1.8;
  stroke-linecap: round;
  stroke-linejoin: round;
}

.advice {
  margin: 0;
  text-align: center;
}

.jack-advice {
  min-height: 1lh;
  margin: 0;
  color: var(--muted-foreground);
  text-align: center;
}

.jack-advice:has(strong) {
  color: var(--wine);
}

.dial {
  display: grid;
  grid-template-columns: 4.2rem minmax(0, 1fr) 4.6rem;
  align-items: center;
  gap: 0.4rem;
}

.dial > * {
  grid-column: auto;
}

.reading {
  font-weight: 400;
  font-variant-numeric: tabular-nums;
  text-align: end;
  white-space: nowrap;
}

.throw {
  height: 3rem;
  margin-top: 0.3rem;
  font-size: 1.1rem;
}

.ending {
  display: grid;
  place-content: start end;
  font-size: 0.8rem;
  font-weight: 700;
  line-height: 1.15;
  text-align: center;
}

.ending button {
  margin-top: 0.15rem;
  background: var(--paper-light);
  box-shadow: 0 0 0 1px var(--rule);
}

@media (max-width: 56rem) and (orientation: portrait), (max-width: 60rem) and (max-height: 30rem) {
  .controls {
    grid-template-columns: 1fr 1fr;
    gap: 0.2rem 1rem;
    padding: 0.5rem 0.75rem 0.75rem;
  }

  /* It's no taller than the headline beside it, so the yard stays put as it comes and goes. */
  .ending {
    display: flex;
    align-items: center;
    text-align: end;
    text-wrap: balance;
  }

  .ending button {
    margin: 0 0 0 0.4rem;
    padding-inline: 0.5rem;
  }

  .styles, .advice, .jack-advice, .throw {
    grid-column: 1 / -1;
  }

  .styles button {
    flex-direction: row;
    gap: 0.3rem;
  }

  .styles svg {
    width: 1.6rem;
  }

  .jack-advice {
    font-size: 0.9rem;
  }

  .advice, .dial {
    font-size: 0.8rem;
  }

  .dial {
    grid-template-columns: 1fr auto;
    gap: 0;
  }

  .dial input {
    grid-area: 2 / 1 / 3 / 3;
    height: 1.6rem;
    min-height: 0;
  }
}

@media (max-width: 56rem) and (max-height: 44rem) and (orientation: portrait) {
  .advice {
    display: none;
  }
}

/* On a phone that's held sideways, Throw stands beside the sliders. */
@media (max-width: 60rem) and (max-height: 30rem) and (orientation: landscape) {
  .controls {
    grid-template-columns: 1fr 1fr auto;
    gap: 0.3rem 0.75rem;
  }

  .advice {
    display: none;
  }

  .throw {
    grid-area: 2 / 3 / 4 / 4;
    height: auto;
    padding-inline: 0.6rem;
  }

  /* The jack has only one row of them, which leaves room below. */
  .for-jack {
    grid-template-columns: 1fr 1fr;
  }

  .for-jack .throw {
    grid-area: auto / 1 / auto / -1;
    height: 3rem;
  }
}
