.bench {
  display: grid;
  grid-template-columns: minmax(0, 27.5rem) minmax(0, 1fr);
  align-items: start;
  gap: 1.25rem;
}

.sighting { display: grid; gap: 1rem }

.picture {
  position: relative;
  display: grid;
  justify-items: center;
  padding: 0.6rem;
  border-radius: var(--radius);
  background: radial-gradient(circle at 50% 45%, light-dark(#fffdf6, #584620), var(--honey) 75%);
}

.picture :global(.portrait) { max-width: 14.5rem }

.code-row {
  position: absolute;
  inset: auto 0.6rem 0.6rem;
  display: flex;
  align-items: center;
  justify-content: space-between;
}

.code-row input { width: 5rem; font-size: 1.15rem; text-align: center; text-transform: uppercase }
.latest { display: grid; gap: 0.25rem }
.doubts { display: grid; gap: 0.4rem }

@media (max-width: 68rem) {
  .bench { grid-template-columns: minmax(0, 1fr) }
}

/* On a phone, the dots, the line that says who fits and the choices share the first screen. */
@media (max-width: 40rem) {
  header {
    display: flex;
    flex-flow: row wrap;
    align-items: center;
    gap: 0.5rem;
    margin-block: 0 0.6rem;
  }

  header hgroup { flex: 1 1 auto; margin: 0 }
  header > :global(button) { flex: none; width: auto }
  h1 { font-size: 1.25rem }
  .bench, .outcome, .sighting .stack { gap: 0.5rem }
  .bench { margin-top: 0 }
  section.card.sighting { gap: 0.5rem; padding: 0.75rem }
  .picture { padding: 0 }
  .picture :global(.portrait) { max-width: 3.5rem }
  .code-row { inset-block: 0 }
  .doubts { gap: 0.2rem }
  .latest { order: 2 }
}
