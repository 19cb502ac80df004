.log { display: grid; gap: 0.9rem }
.stations { display: flex; flex-wrap: wrap; gap: 0.35rem }
.stations button { border-radius: 2rem }
.stations button[aria-pressed="true"] { background: var(--foreground); color: var(--background) }

.choices {
  --card-size: 4.5rem;
  display: grid;
  grid-auto-columns: minmax(0, 1fr);
  grid-auto-flow: column;
  gap: 0.6rem;
}

.choices button {
  position: relative;
  display: grid;
  align-content: start;
  justify-content: stretch;
  justify-items: center;
  gap: 0.5rem;
  height: auto;
  padding: 0.9rem 0.4rem;
  border: 1px solid var(--honey-edge);
  background: var(--honey);
  white-space: normal;
}

.choices button:hover { filter: brightness(0.97) saturate(1.3) }

.choices button > :global(svg:not(.pattern)) {
  width: 2.2rem;
  height: var(--card-size);
  color: var(--primary-text);
}

kbd { position: absolute; inset: 0.4rem 0.4rem auto auto }
.forecast { min-height: 3em }

@media (hover: none) {
  kbd, .forecast.muted { visibility: hidden }
}
