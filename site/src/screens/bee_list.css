.has-pane {
  display: grid;
  grid-template-columns: minmax(0, 1fr) minmax(0, 30rem);
  align-items: start;
  gap: 1.5rem;
}

/* With no room for both, the pane takes the list's place. */
@media (max-width: 75rem) {
  .has-pane { display: block }
  .beside-pane { display: none }
}
