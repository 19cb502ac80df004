.settings { display: grid; gap: 1.25rem; max-width: 44rem }
.card { display: grid; gap: 0.75rem; max-width: none }
.period { align-items: end }
.period label { flex: 0 0 7rem }
