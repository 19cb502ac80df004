.log { display: grid; gap: 0.9rem }
.stations { display: flex; flex-wrap: wrap; gap: 0.35rem }
.stations button { border-radius: 2rem }
.stations button[aria-pressed="true"] { background: var(--foreground); color: var(--background) }

.choices {
  --card-size: 4.5rem;
  display: grid;
  grid-auto-columns: minmax(0, 1fr);
  grid-auto-flow: column;
  gap: 0.6rem;
}

.choices button {
  position: relative;
  display: grid;
  align-content: start;
  justify-content: stretch;
  justify-items: center;
  gap: 0.5rem;
  height: auto;
  padding: 0.9rem 0.4rem;
  border: 1px solid var(--honey-edge);
  background: var(--honey);
  white-space: normal;
}

.choices button:hover { filter: brightness(0.97) saturate(1.3) }

.choices button > :global(svg:not(.pattern)) {
  width: 2.2rem;
  height: var(--card-size);
  color: var(--primary-text);
}

kbd { position: absolute; inset: 0.4rem 0.4rem auto auto }
.forecast { min-height: 3em }

/* The stations keep to one row, so that more experiments don't push the choices out of view. */
@media (max-width: 40rem) {
  section.card.log { grid-template-columns: minmax(0, 1fr); gap: 0.5rem; padding: 0.75rem }
  .stations { flex-wrap: nowrap; overflow-x: auto }
  .stations button { flex: none }
  .choices { --card-size: 2.5rem }
  .choices button { gap: 0.25rem; padding-block: 0.5rem; font-size: 0.85rem; line-height: 1.15 }
}

@media (hover: none) {
  kbd, .forecast.muted { visibility: hidden }
}
