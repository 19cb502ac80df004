.spot { display: grid; gap: 0.4rem }

.choices {
  --swatch-size: 100%;
  display: grid;
  grid-template-columns: repeat(10, minmax(0, 2.4rem));
  gap: 0.35rem;
}

.choice { position: relative }

input {
  position: absolute;
  inset: 0;
  width: 100%;
  height: 100%;
  margin: 0;
  opacity: 0;
  cursor: pointer;
}

.swatch {
  display: grid;
  flex: none;
  place-items: center;
  width: var(--swatch-size, 2.15rem);
  aspect-ratio: 1;
  border-radius: 50%;
  box-shadow: inset 0 0 0 1px #0003;
  color: #000;
  font-weight: 600;
}

.on-dark { color: #fff }

.unseen {
  border: 1.5px dashed var(--muted-foreground);
  box-shadow: none;
  color: var(--muted-foreground);
}

input:checked + .swatch { outline: 2.5px solid var(--foreground); outline-offset: 2px }
input:checked + .unseen { outline-color: var(--border) }
input:focus-visible + .swatch { outline: 3px solid var(--ring) }

@media (max-width: 40rem) {
  .spot { gap: 0.3rem }
}
