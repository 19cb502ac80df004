/* A card is black on white in dark mode too, as it is on the bench. */
.pattern {
  width: var(--card-size, 2rem);
  height: var(--card-size, 2rem);
  flex: none;
  overflow: hidden;
  border-radius: 50%;
  background: #fff;
  box-shadow: 0 0 0 1px light-dark(#b9b0a0, #6d6558);
  fill: #1c1814;
}

.ring { fill: none; stroke: #1c1814 }
text { font: italic 600 40px var(--font-heading); text-anchor: middle }
.pair { display: inline-flex; gap: 0.3rem; flex: none }
