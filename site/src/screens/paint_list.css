.pots {
  display: grid;
  grid-template-columns: repeat(auto-fill, minmax(min(19rem, 100%), 1fr));
  gap: 1rem;
  margin-top: 1.5rem;
}

.pot { --swatch-size: 3.75rem; display: flex; align-items: center; gap: 1rem }
.pot > :global(.swatch) { font-size: 1.4rem }
.pot > div { display: grid; flex: 1; justify-items: start; overflow-wrap: anywhere }
.pot h2 { font-size: 1.1rem }
.spent > :global(.swatch) { opacity: 0.4 }

.fields { display: grid; grid-template-columns: minmax(0, 1fr) 4rem 4.5rem; gap: 0.75rem }
.fields .code { text-align: center; text-transform: uppercase }

.others {
  --swatch-size: 1.6rem;
  display: grid;
  grid-template-columns: repeat(auto-fill, minmax(8rem, 1fr));
  gap: 0.5rem;
}

.others label { display: flex; align-items: center; gap: 0.45rem }
