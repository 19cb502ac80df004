.marking {
  display: flex;
  flex-wrap: wrap;
  align-items: center;
  justify-content: center;
  gap: 1.25rem;
}

.marking > .stack { flex: 1 1 20rem }

.picture {
  display: grid;
  flex: 0 0 12rem;
  justify-items: center;
  gap: 0.4rem;
  padding: 0.75rem;
  border-radius: var(--radius);
  background: var(--honey);
}

.code { font-size: 1.3rem }
.assessment { display: grid; gap: 0.5rem }
