h2 {
  font-size: 1.5rem;
  outline: none;
}

.help {
  width: 36rem;
}

.help p {
  color: inherit;
}

.neighbors {
  display: grid;
  grid-template-columns: repeat(3, 1fr);
  gap: 0.5rem;
}

.neighbors button {
  flex-direction: column;
  justify-content: start;
  gap: 0.2rem;
  height: auto;
  padding: 0.75rem 0.4rem;
  white-space: normal;
}

.neighbors button[aria-pressed="true"] {
  background: var(--paper-light);
  box-shadow: 0 0 0 2px var(--wine);
}

/* A high-contrast theme would edge a neighbor under the pointer in the color of the chosen one. */
@media (forced-colors: active) {
  .neighbors button[aria-pressed="false"]:not(:focus-visible) {
    border-color: ButtonText;
  }
}
