main {
  display: grid;
  grid-template-columns: minmax(0, 1fr);
  align-content: center;
  gap: 2rem 3rem;
  max-width: 76rem;
  min-height: 100dvh;
  margin-inline: auto;
  padding: 2rem clamp(1rem, 4vw, 3rem);
}
h1 { font-size: clamp(1.9rem, 4vw, 2.9rem); line-height: 1.1 }
hgroup p { max-width: 40rem; margin-top: .9rem; font-size: 1.1rem }
figure { margin: 0 }
figcaption { margin-top: .9rem; font-family: var(--font-heading); font-size: .95rem }

@media (min-width: 60rem) {
  main { grid-template-columns: minmax(0, 1fr) 21rem }
  .way-in { grid-area: 2 / 2 }
  hgroup { grid-column: 1 / -1 }
}
