.finale {
  display: grid;
  grid-template-columns: minmax(0, 1fr);
  align-content: center;
  justify-items: center;
  gap: 1.1rem;
  min-height: 100dvh;
  padding: 1rem;
  background: linear-gradient(#1e1526, #3a1f28 70%, #62321f);
  color: var(--paper);
}

hgroup {
  text-align: center;
}

h1 {
  font-size: 2.2rem;
  color: #ffd9a0;
  outline: none;
}

/* The picture is as large as it can be while the heading and the buttons still fit. */
.frame {
  --room: 100% - 3rem;
  width: min(var(--room), max(30rem, (100dvh - 13.5rem) * 1600 / 920));
  box-shadow: 0 18px 60px rgb(0 0 0 / 0.55);
}

/* The zoom buttons stand beside the picture, which leaves them that room. */
.frame :global(.zoomable-buttons) {
  inset: auto auto 0 calc(100% + 0.25rem);
  flex-direction: column;
}

/* Under a picture that's much wider than the footer, there's a corner free for them. */
@media (min-width: 54rem) and (min-height: 43.5rem) and (orientation: landscape) {
  .frame {
    --room: 100%;
  }

  .frame :global(.zoomable-buttons) {
    inset: calc(100% + 0.5rem) 0 auto auto;
    flex-direction: row;
  }
}

canvas {
  display: block;
  width: 100%;
  height: auto;
}

footer {
  display: flex;
  flex-wrap: wrap;
  align-items: end;
  justify-content: center;
  gap: 0.75rem;
}

footer label {
  width: 18rem;
  margin-inline: 1rem;
}

/* On an upright screen the picture is upright too, and gets all the height that can be spared. */
@media (orientation: portrait) {
  .finale {
    gap: 0.75rem;
    padding-block: 0.75rem;
  }

  h1 {
    font-size: 1.6rem;
  }

  .frame {
    width: min(var(--room), max(10rem, (100dvh - 15.5rem) * 840 / 1680));
  }
}

@media (prefers-reduced-motion: no-preference) {
  .frame {
    animation: develop 1.8s ease-out;
  }
}

@keyframes develop {
  from {
    opacity: 0;
    filter: brightness(0.3);
  }
}
