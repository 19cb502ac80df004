.strip { display: flex; flex-wrap: wrap; gap: 2px }
i { width: 0.55rem; height: 0.9rem; border-radius: 2px; background: var(--border); opacity: 0.6 }
i.right { background: var(--right); opacity: 1 }
i.wrong { background: none; box-shadow: inset 0 0 0 1.5px var(--destructive); opacity: 1 }
