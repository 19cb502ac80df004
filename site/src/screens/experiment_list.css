.tiles {
  display: grid;
  grid-template-columns: repeat(auto-fill, minmax(min(24rem, 100%), 1fr));
  gap: 1.25rem;
}

.tile {
  --card-size: 6rem;
  position: relative;
  display: grid;
  grid-template-rows: auto auto 1fr auto;
  gap: 0.6rem;
  overflow-wrap: anywhere;
}

.tile:hover { border-color: var(--honey-edge) }

.cards {
  display: grid;
  place-items: center;
  padding: 1.1rem;
  border-radius: var(--radius);
  background: var(--honey);
}

.cards :global(.pair) { gap: 2rem }
.closed .cards { background: var(--muted) }
h2 a { color: inherit; text-decoration: none }

/* The link covers its whole tile. */
h2 a::after { content: ""; position: absolute; inset: 0 }
