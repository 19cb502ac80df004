.pane { display: grid; gap: 1.25rem }
header { display: flex; align-items: start; gap: 1rem }

.picture {
  flex: 0 0 7.5rem;
  padding: 0.4rem;
  border-radius: var(--radius);
  background: var(--honey);
}

.about {
  display: grid;
  flex: 1;
  justify-items: start;
  gap: 0.35rem;
  min-width: 0;
  overflow-wrap: anywhere;
}

section, .study { display: grid; gap: 0.5rem }
ul { display: grid; gap: 0.4rem; margin: 0; padding: 0; list-style: none }
li { display: flex; align-items: center; gap: 0.7rem; margin: 0 }
li > div { display: grid; flex: 1; min-width: 0 }

.facts { display: grid; grid-template-columns: repeat(3, auto); gap: 0.75rem; margin: 0 }
dt { color: var(--muted-foreground); font-size: 0.8rem; font-weight: 400 }
dd { margin: 0; font-weight: 500 }

.openings li {
  padding: 0.5rem 0.7rem;
  border: 1px solid var(--border);
  border-radius: var(--radius);
}

.openings li.open {
  border-color: var(--right);
  background: color-mix(in srgb, var(--right) 7%, transparent);
}

.openings a, .study a { color: inherit; font-weight: 600; text-decoration: none }
.openings a:hover, .study a:hover { text-decoration: underline }

.pane > .alert, .past-exclusions, .past-deaths { overflow-wrap: anywhere }

.seen { grid-template-columns: repeat(auto-fill, minmax(11rem, 1fr)); gap: 0.7rem }

.doubtful :global(.pattern) {
  opacity: 0.45;
  outline: 1.5px dashed var(--foreground);
  outline-offset: 2px;
}
