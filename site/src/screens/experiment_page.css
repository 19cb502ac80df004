.heading { --card-size: 3.75rem; justify-content: start; gap: 1rem; overflow-wrap: anywhere }
.heading hgroup { flex: 1 1 14rem }
.overview, .groups { display: grid; gap: 1.25rem }
.overview { grid-template-columns: minmax(0, 3fr) minmax(0, 2fr) }

.groups {
  grid-template-columns: repeat(auto-fit, minmax(min(18rem, 100%), 1fr));
  margin-top: 1.25rem;
}

.card { display: grid; align-content: start; gap: 0.75rem }

ul { display: grid; gap: 0.5rem; padding: 0; list-style: none }
li { margin: 0 }
.eligible { max-height: 13rem; overflow-y: auto }
.next { font-weight: 500 }

.group { --card-size: 2.75rem }
.group header { display: flex; flex-wrap: nowrap; justify-content: start; align-items: center; gap: 0.75rem }
.member { display: grid; gap: 0.4rem; padding-top: 0.6rem; border-top: 1px solid var(--border) }
.dropped :global(.strip) { opacity: 0.4 }

@media (max-width: 68rem) {
  .overview { grid-template-columns: minmax(0, 1fr) }
}
