.curve { display: block; width: 100%; height: auto }
line { stroke: var(--border) }
line.chance { stroke: var(--muted-foreground); stroke-dasharray: 4 4 }
text { fill: var(--muted-foreground); font-size: 11px; text-anchor: middle }
.share { text-anchor: end }
polyline { fill: none; stroke: var(--group); stroke-width: 2.5; stroke-linejoin: round }
circle { fill: var(--group); stroke: var(--card); stroke-width: 2 }

@media (max-width: 40rem) {
  text { font-size: 14px }
}
