/* What changes on a phone. A media query can't be given a name, so all of these rules are here,
   under one. The views' own sheets come after this one, so to outrank them, each selector begins
   with its screen. */

/* This is a phone that's upright, or one that's held sideways. */
@media (max-width: 56rem) and (orientation: portrait), (max-width: 60rem) and (max-height: 30rem) {
  /* Either way, all that a throw needs has to be in view at once. */
  .game .masthead {
    padding: 0.4rem 0.75rem 0.2rem;
  }

  .game .masthead h1 {
    font-size: 1.3rem;
  }

  .game .masthead small {
    font-size: 0.85rem;
  }

  .game .talk {
    grid-template-rows: auto;
    align-content: start;
    padding: 0.4rem 0.75rem;
  }

  .game .talk h2 {
    font-size: 1.1rem;
  }

  .game .talk .banter, .game .talk .history {
    display: none;
  }

  .game .scoreboard {
    row-gap: 0.2rem;
    padding: 0 0.75rem 0.5rem;
  }

  .game .tally {
    grid-template: "name rack points" "best best best" / auto 1fr auto;
    align-items: center;
    gap: 0 0.3rem;
    padding: 0.25rem 0.5rem;
  }

  .game .tally h2 {
    font-size: 1rem;
  }

  .game .points {
    font-size: 1.5rem;
  }

  .game .rack .ball {
    width: 0.65rem;
    height: 0.65rem;
  }

  /* The button goes beside the heading, which keeps the measure low enough to clear the jack. */
  .game .placard {
    bottom: 0.4rem;
    grid-template-columns: 1fr auto;
    align-items: center;
    gap: 0.3rem 0.75rem;
    padding: 0.5rem 0.75rem;
    font-size: 0.8rem;
  }

  .game .placard h2 {
    font-size: 1.1rem;
  }

  .game .measure ol {
    grid-area: 2 / 1 / 3 / 3;
  }

  .game .controls {
    grid-template-columns: 1fr 1fr;
    gap: 0.2rem 1rem;
    padding: 0.5rem 0.75rem 0.75rem;
  }

  /* It's no taller than the headline beside it, so the yard stays put as it comes and goes. */
  .game .ending {
    display: flex;
    align-items: center;
    text-align: end;
    text-wrap: balance;
  }

  .game .ending button {
    margin: 0 0 0 0.4rem;
    padding-inline: 0.5rem;
  }

  .game .styles, .game .advice, .game .jack-advice, .game .throw {
    grid-column: 1 / -1;
  }

  .game .styles button {
    flex-direction: row;
    gap: 0.3rem;
  }

  .game .styles svg {
    width: 1.6rem;
  }

  .game .jack-advice {
    font-size: 0.9rem;
  }

  .game .advice, .game .dial {
    font-size: 0.8rem;
  }

  .game .dial {
    grid-template-columns: 1fr auto;
    gap: 0;
  }

  .game .dial input {
    grid-area: 2 / 1 / 3 / 3;
    height: 1.6rem;
    min-height: 0;
  }

  /* Upright, the yard goes between the score and the controls, in the room they leave. */
  @media (orientation: portrait) {
    main .game {
      grid-template:
        "masthead" auto
        "score" auto
        "stage" minmax(13rem, 1fr)
        "talk" auto
        "controls" auto / minmax(0, 1fr);
    }
  }

  @media (orientation: portrait) and (max-height: 44rem) {
    .game .advice {
      display: none;
    }
  }

  @media (orientation: landscape) {
    /* Held sideways, it keeps the panel beside the yard. */
    main .game {
      grid-template-columns: minmax(0, 1fr) clamp(22rem, 48%, 25rem);
    }

    /* Throw stands beside the sliders. */
    .game .controls {
      grid-template-columns: 1fr 1fr auto;
      gap: 0.3rem 0.75rem;
    }

    .game .advice {
      display: none;
    }

    .game .throw {
      grid-area: 2 / 3 / 4 / 4;
      height: auto;
      padding-inline: 0.6rem;
    }

    /* The jack has only one row of them, which leaves room below. */
    .game .for-jack {
      grid-template-columns: 1fr 1fr;
    }

    .game .for-jack .throw {
      grid-area: auto / 1 / auto / -1;
      height: 3rem;
    }

    /* There's width to spare, so each neighbor's face goes beside their name. */
    main .new-match {
      width: 40rem;
      padding-block: 1rem;
    }

    .new-match form {
      gap: 0.6rem;
    }

    .new-match form h2 {
      margin: 0;
    }

    .new-match .neighbors button {
      display: grid;
      grid-template: "face name" "face manner" / auto 1fr;
      gap: 0 0.5rem;
      padding: 0.4rem;
      text-align: start;
    }

    .new-match .neighbors .portrait {
      grid-area: face;
    }

    .new-match form footer {
      margin-top: 0;
      padding-top: 0;
      border: none;
    }

    /* The heading and the footer go beside the closing picture. */
    main .finale {
      grid-template-columns: minmax(0, 1fr) 13rem;
      gap: 0.75rem 3.25rem;
      padding-block: 0.75rem;
    }

    .finale h1 {
      font-size: 1.5rem;
    }

    .finale .frame {
      grid-area: 1 / 1 / 3;
      align-self: center;
      width: min(100%, (100dvh - 1.5rem) * 1600 / 920);
    }

    .finale footer {
      display: grid;
      grid-template-columns: 13rem;
      align-content: end;
    }

    .finale footer label {
      width: auto;
      margin: 0;
    }
  }
}
