.gallery {
  display: grid;
  grid-template-columns: repeat(auto-fill, minmax(min(12rem, 45%), 1fr));
  gap: 1rem;
}

.tile {
  --card-size: 7rem;
  display: flex;
  flex-direction: column;
  align-items: center;
  gap: 0.3rem;
  text-align: center;
  overflow-wrap: anywhere;
}

.tile h2 { margin-top: 0.5rem; font-size: 1.1rem }
.tile small:last-of-type { flex: 1; margin-bottom: 0.4rem }

.designer {
  --card-size: 12rem;
  display: flex;
  flex-wrap: wrap;
  align-items: center;
  justify-content: center;
  gap: 1.75rem;
}

.designer .stack { flex: 1 1 14rem }
