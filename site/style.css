@import "stet/look";
@import "./phone.css";

@palette { color: #8a2440; gray: warm }

:root {
  --font-heading: "Iowan Old Style", "Palatino Linotype", Palatino, Georgia, "Liberation Serif", serif;
  --radius: 10px;
  --paper: #f6eddc;
  --paper-light: #fffaf0;
  --rule: #dccbab;
  --wine: #8a2440;
  --steel-blue: #1d5ca8;
}

h2 {
  font-family: var(--font-heading);
}

.game {
  display: grid;
  grid-template:
    "stage masthead" auto
    "stage score" auto
    "stage talk" 1fr
    "stage controls" auto / minmax(0, 1fr) 22rem;
  min-height: 100dvh;
  background: var(--paper);
}

.masthead {
  grid-area: masthead;
  display: flex;
  align-items: center;
  gap: 0.15rem;
  padding: 1rem 1.25rem;
}

.masthead h1 {
  flex: 1;
  margin: 0;
  font-size: 2rem;
  line-height: 1;
  color: var(--wine);
}

.masthead small {
  display: block;
  font: italic 1.05rem var(--font-heading);
  letter-spacing: 0;
}

.masthead button {
  background: none;
}

.masthead button:hover, .masthead .small {
  background: var(--paper-light);
  box-shadow: 0 0 0 1px var(--rule);
}

.stage {
  grid-area: stage;
  position: relative;
  overflow: hidden;
  background: #1d130f;
}

canvas.yard {
  position: absolute;
  width: 100%;
  height: 100%;
  outline: none;
  touch-action: none;
}

canvas.aiming {
  cursor: crosshair;
}

.talk {
  grid-area: talk;
  display: grid;
  grid-template: auto 1fr auto / auto 1fr;
  gap: 0.5rem 0;
  padding: 0.9rem 1.25rem;
}

.talk h2 {
  margin: 0;
  font-size: 1.4rem;
}

.talk p {
  margin: 0;
}

.talk .history, .talk .banter {
  grid-column: 1 / -1;
}

.walk {
  position: absolute;
  top: 0.75rem;
  right: 0.75rem;
  background: var(--paper-light);
  box-shadow: 0 2px 10px rgb(30 15 5 / 0.3);
}

.hint {
  position: absolute;
  inset: auto 0.5rem 0.9rem;
  width: fit-content;
  margin: 0 auto;
  padding: 0.4rem 1rem;
  border-radius: 2rem;
  background: rgb(40 22 14 / 0.8);
  color: var(--paper-light);
  pointer-events: none;
}

.portrait {
  flex: none;
  width: 3.5rem;
  height: 3.5rem;
  border-radius: 50%;
}

.banter {
  display: flex;
  align-items: center;
  gap: 0.6rem;
}

.banter q {
  padding: 0.5rem 0.8rem;
  border: 1px solid var(--rule);
  border-radius: 1rem 1rem 1rem 0.15rem;
  background: var(--paper-light);
  font: italic 1.05rem var(--font-heading);
}

/* In a short window the panel scrolls, and the yard stays in view. */
@media (max-height: 43rem) and (orientation: landscape) {
  .stage {
    position: sticky;
    top: 0;
    height: 100dvh;
  }

  .banter {
    display: none;
  }
}

/* A high-contrast theme has a pair of colors for a pressed button, which no rule here may split. */
@media (forced-colors: active) {
  button[aria-pressed="true"] {
    background: Highlight !important;
    color: HighlightText !important;
  }
}
