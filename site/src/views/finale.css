.finale {
  display: grid;
  grid-template-columns: minmax(0, 1fr);
  align-content: center;
  justify-items: center;
  gap: 1.1rem;
  min-height: 100dvh;
  padding: 1rem;
  background: linear-gradient(#1e1526, #3a1f28 70%, #62321f);
  color: var(--paper);
}

hgroup {
  text-align: center;
}

h1 {
  font-size: 2.2rem;
  color: #ffd9a0;
  outline: none;
}

/* The picture is as large as it can be while the heading and the buttons still fit. */
.frame {
  width: min(100%, max(30rem, (100dvh - 13.5rem) * 1600 / 920));
  box-shadow: 0 18px 60px rgb(0 0 0 / 0.55);
}

canvas {
  display: block;
  width: 100%;
  height: auto;
}

footer {
  display: flex;
  flex-wrap: wrap;
  align-items: end;
  justify-content: center;
  gap: 0.75rem;
}

footer label {
  width: 18rem;
  margin-inline: 1rem;
}

@media (prefers-reduced-motion: no-preference) {
  .frame {
    animation: develop 1.8s ease-out;
  }
}

@keyframes develop {
  from {
    opacity: 0;
    filter: brightness(0.3);
  }
}
