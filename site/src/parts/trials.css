.strip { display: flex; flex-wrap: wrap; gap: 2px }

i {
  width: var(--trial-size, 0.55rem);
  aspect-ratio: 0.62;
  border-radius: 2px;
  background: color-mix(in srgb, var(--foreground) 11%, transparent);
}

i.right { background: var(--right) }
i.wrong { background: none; box-shadow: inset 0 0 0 1.5px var(--destructive) }
