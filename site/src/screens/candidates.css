hgroup { margin: 0 }

/* The height is fixed, so that the buttons below don't move while the list narrows. */
.candidates {
  display: grid;
  grid-template-rows: auto minmax(0, 1fr);
  gap: 0.75rem;
  height: 18.5rem;
}

ul {
  display: grid;
  grid-template-columns: repeat(auto-fill, minmax(8.2rem, 1fr));
  align-content: start;
  gap: 0.35rem;
  padding: 0;
  overflow-y: auto;
  list-style: none;
}

li { margin: 0 }

li button {
  display: grid;
  grid-template-columns: auto minmax(0, 1fr);
  gap: 0 0.4rem;
  width: 100%;
  padding: 0.35rem 0.4rem;
  border: 1px solid var(--border);
  border-radius: var(--radius);
  line-height: 1.2;
  text-align: start;
}

li button:hover { border-color: var(--honey-edge); background: var(--honey) }
li :global(.mark-tag) { display: contents }
li :global(.mark-tag svg) { grid-row: span 2 }

.name {
  overflow: hidden;
  color: var(--muted-foreground);
  font-size: 0.72rem;
  text-overflow: ellipsis;
  white-space: nowrap;
}

.first-steps { display: grid; align-content: start; gap: 0.75rem; padding-inline-start: 1.25rem }

/* A few candidates are drawn whole, to hold up against the bee herself. */
.few { grid-template-columns: repeat(4, minmax(0, 1fr)) }

.few button {
  grid-template-columns: minmax(0, 1fr);
  justify-items: center;
  padding-block: 0.6rem;
  text-align: center;
}

.few :global(.portrait) { max-width: 8rem }
.few :global(.mark-tag svg) { display: none }
.few .name { max-width: 100%; font-size: 0.8rem; white-space: normal }

.identified {
  --card-size: 2.6rem;
  --trial-size: 0.8rem;
  display: grid;
  align-content: start;
  gap: 0.75rem;
  padding: 1rem;
  overflow-y: auto;
  border-radius: var(--radius);
  background: var(--honey);
}

.identified :global(.mark-tag svg) { width: 3rem; height: 3rem }
.identified :global(.mark-tag .code) { font-size: 1.3rem }

/* On a phone the bees go below the choices, and the line above them keeps one height. */
@media (max-width: 40rem) {
  .candidates { display: contents }
  hgroup { min-height: 3.9rem; padding-inline: 0.25rem }
  h2 { overflow: hidden; font-size: 1.15rem; text-overflow: ellipsis; white-space: nowrap }
  hgroup p { font-size: 0.85rem; line-height: 1.25 }
  ul, .identified, .first-steps { order: 1; max-height: 14rem; margin: 0 }
}
