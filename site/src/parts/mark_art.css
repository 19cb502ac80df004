.mark-tag { display: inline-flex; align-items: center; gap: 0.4rem; vertical-align: middle }
.mark-tag svg { width: 1.9rem; height: 1.9rem; flex: none }
.mark-tag .code { font-size: 0.85rem }
.shield { fill: #33261a; stroke: light-dark(transparent, #6b573c) }

.portrait { display: block; width: 100%; height: auto }
.body, .band { fill: #33261a }
.body { stroke: light-dark(transparent, #8a6c44) }
.eye { fill: #140e08 }
.abdomen { fill: #d9982a }
.fur { fill: #8a6630; stroke: #b98d45; stroke-width: 7; stroke-dasharray: 1.2 1.6 }
.wing { fill: light-dark(#ffffffb0, #ffffff30); stroke: #9d8a68; stroke-width: 1 }
.vein { fill: none; stroke: #9d8a68; stroke-width: 0.7 }

.limb {
  fill: none;
  stroke: light-dark(#33261a, #8a6c44);
  stroke-width: 4;
  stroke-linecap: round;
  stroke-linejoin: round;
}

.limb.thin { stroke-width: 2.2 }

.dot { transition: fill 0.15s }
.portrait .dot { stroke: #1d150c; stroke-width: 1.5 }
.dot.unseen { fill: #33261a; stroke: #d8c7a4; stroke-dasharray: 2 2 }
.portrait .dot.unseen { stroke: #d8c7a4; stroke-dasharray: 4 3 }
