// Draws marks: as a small tag, and on a bee who's seen from above with her head at the top.
import ../notebook
import ../rules/glimpses { Glimpse }
import ../rules/marks { Mark }
import ../rules/paints { PaintId }

pub view MarkTag(mark: Mark) { <GlimpseTag glimpse={glimpses.of(mark)}/> }

pub view GlimpseTag(glimpse: Glimpse) {
  <span class="mark-tag">
    <svg viewBox="0 0 32 32" aria-hidden="true">
      <path class="shield" d="M16 2c9 0 14 3 14 10 0 8-7 18-14 18S2 20 2 12C2 5 7 2 16 2z"/>
      <Dot paint={glimpse.left} x={10} y={11} radius={5}/>
      <Dot paint={glimpse.right} x={22} y={11} radius={5}/>
      <Dot paint={glimpse.abdomen} x={16} y={22} radius={5}/>
    </svg>
    <span class="code">{glimpse.code(notebook.lab.paints)}</span>
  </span>
}

pub view BeePortrait(glimpse: Glimpse) {
  <svg
    class="portrait"
    viewBox="0 0 240 240"
    role="img"
    aria-label="A bee marked {glimpse.code(notebook.lab.paints)}"
  >
    <Side/>
    <g transform="matrix(-1 0 0 1 240 0)"><Side/></g>
    <path
      class="abdomen"
      d="M120 114c24 0 36 18 36 44 0 32-20 62-36 72-16-10-36-40-36-72 0-26 12-44 36-44z"
    />
    <path class="band" d="M88 135q32 9 64 0l3 12q-35 10-70 0z"/>
    <path class="band" d="M84 160q36 10 72 0l-2 14q-34 10-68 0z"/>
    <path class="band" d="M90 186q30 9 60 0l-6 14q-24 7-48 0z"/>
    <path class="band" d="M101 209q19 5 38 0-9 14-19 21-10-7-19-21z"/>
    <Wings/>
    <g transform="matrix(-1 0 0 1 240 0)"><Wings/></g>
    <ellipse class="body" cx="120" cy="46" rx="23" ry="17"/>
    <ellipse class="eye" cx="102" cy="44" rx="7" ry="12" transform="rotate(18 102 44)"/>
    <ellipse class="eye" cx="138" cy="44" rx="7" ry="12" transform="rotate(-18 138 44)"/>
    <circle class="fur" cx="120" cy="90" r="33"/>
    <circle class="body" cx="120" cy="90" r="30"/>
    <Dot paint={glimpse.left} x={106} y={89} radius={12}/>
    <Dot paint={glimpse.right} x={134} y={89} radius={12}/>
    <Dot paint={glimpse.abdomen} x={120} y={160} radius={14}/>
  </svg>
}

// Her left antenna and legs.
view Side() {
  <path class="limb thin" d="M114 33l-7-15q-10-8-22-3"/>
  <path class="limb" d="M97 72L78 62l-6-18M92 98l-26 18-12 20M98 114l-26 34-2 32-8 14"/>
}

view Wings() {
  <path class="wing" d="M94 92C74 104 44 124 42 140c0 9 12 10 22 2 14-11 26-32 30-50z"/>
  <path class="wing" d="M94 82C62 80 10 96 6 116c-1 11 14 14 30 8 22-8 46-26 58-42z"/>
  <path class="vein" d="M92 84C66 88 36 100 16 116M64 91l-6 14-20 12M58 105l14-4"/>
}

view Dot(paint: PaintId?, x: Int, y: Int, radius: Int) {
  if paint is some(id) {
    <circle class="dot" cx={x} cy={y} r={radius} fill={notebook.lab.paints.all[id].color}/>
  } else {
    <circle class="dot unseen" cx={x} cy={y} r={radius - 1}/>
  }
}
