ul { padding: 0; list-style: none }

li {
  display: flex;
  flex-wrap: wrap;
  align-items: center;
  justify-content: end;
  gap: 0.25rem 0.75rem;
  margin: 0;
  padding-block: 0.45rem;
}

li + li { border-top: 1px solid var(--border) }
li > div { display: grid; flex: 1 1 9rem; min-width: 0 }
