.pattern-field { --card-size: 3.4rem; display: flex; align-items: end; gap: 0.75rem }
.pattern-field label { flex: 1 }
.trials { max-width: 7rem }

.unseen {
  --card-size: 1.5rem;
  display: grid;
  grid-template-columns: repeat(auto-fill, minmax(11.5rem, 1fr));
  gap: 0.45rem;
}

.unseen label { display: flex; align-items: center; gap: 0.45rem }
