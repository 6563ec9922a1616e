.scoreboard {
  grid-area: score;
  display: grid;
  grid-template-columns: 1fr 1fr;
  gap: 0.4rem 0.6rem;
  padding: 0 1.25rem;
}

h2, p {
  margin: 0;
}

.progress, .whose {
  grid-area: 1 / 1 / 2 / -1;
  justify-self: start;
  color: var(--muted-foreground);
  font-size: 0.75rem;
  letter-spacing: 0.08em;
  text-transform: uppercase;
}

.whose {
  justify-self: end;
}

.player {
  --side: var(--steel-blue);
  --metal: #fff, #a9bccd 40%, #3d5875;
}

.neighbor {
  --side: var(--wine);
  --metal: #c9a9ad, #5c303b 40%, #1c1418;
}

.tally {
  display: grid;
  grid-template: "name points" "rack points" "best best" / 1fr auto;
  gap: 0.3rem 0;
  padding: 0.6rem 0.7rem;
  border: 1px solid var(--rule);
  border-radius: var(--radius);
  transition: background 0.3s, box-shadow 0.3s;
}

.tally.up {
  border-color: var(--side);
  background: var(--paper-light);
  box-shadow: 0 0 0 1px var(--side);
}

.tally h2 {
  color: var(--side);
  font-size: 1.1rem;
}

.points {
  grid-area: points;
  align-self: center;
  color: var(--side);
  font: 700 2.6rem / 1 var(--font-heading);
  font-variant-numeric: lining-nums;
}

.rack {
  display: flex;
  gap: 3px;
}

.ball {
  width: 1rem;
  height: 1rem;
  border-radius: 50%;
  background: radial-gradient(circle at 35% 30%, var(--metal));
}

.ball.thrown {
  background: none;
  box-shadow: inset 0 0 0 1.5px var(--rule);
}

.best {
  grid-area: best;
  color: var(--muted-foreground);
  font-size: 0.8rem;
}

.hair {
  color: var(--side);
  font-family: var(--font-heading);
  line-height: 1;
  white-space: nowrap;
}

.history {
  display: flex;
  flex-wrap: wrap;
  align-content: start;
  gap: 0.3rem;
  margin: 0;
  padding: 0;
  list-style: none;
}

.history li {
  margin: 0;
  padding: 0.1rem 0.5rem;
  border-radius: 1rem;
  background: var(--side, #6f665a);
  color: white;
  font-size: 0.8rem;
}

/* A card that stands on the yard, and waits for the player. */
.placard {
  position: absolute;
  inset: auto 0.75rem 5%;
  display: grid;
  justify-items: center;
  gap: 0.6rem;
  width: fit-content;
  margin-inline: auto;
  padding: 0.9rem 1.5rem;
  border-radius: 1rem;
  background: var(--paper-light);
  box-shadow: 0 8px 30px rgb(30 15 5 / 0.45);
}

.placard h2 {
  font-size: 1.5rem;
}

.measure ol {
  display: flex;
  flex-wrap: wrap;
  justify-content: center;
  gap: 0.2rem 0.9rem;
  margin: 0;
  padding: 0;
}

.measure li {
  display: flex;
  align-items: center;
  gap: 0.3rem;
  margin: 0;
  color: var(--muted-foreground);
}

.measure .counts {
  color: var(--side);
  font-weight: 700;
}

/* A high-contrast theme takes away the sides' colors, so shapes and names stand in for them. */
@media (forced-colors: active) {
  .rack .ball {
    border: 2px solid;
  }

  .rack .ball:not(.thrown) {
    background: CanvasText;
  }

  .tally.up {
    outline: 2px solid;
  }

  .measure .ball {
    width: auto;
    height: auto;
  }

  .measure .ball::before {
    content: attr(aria-label);
  }

  .history li {
    border: 1px solid;
  }

  .history li[data-scorer]::before {
    content: attr(data-scorer) " ";
  }
}
