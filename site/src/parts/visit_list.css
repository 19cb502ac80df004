ul { padding: 0; list-style: none }
li { display: flex; align-items: center; gap: 0.75rem; margin: 0; padding-block: 0.45rem }
li + li { border-top: 1px solid var(--border) }
li > div { display: grid; flex: 1; min-width: 0 }
