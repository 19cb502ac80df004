// Draws a pattern as the round card that a bee sees. The card has a radius of 50.
import ../notebook
import ../rules/experiments { Design }
import ../rules/patterns { Figure, PatternId }
import ../words

const full_turn = 6.283185307179586

pub view PatternCard(id: PatternId) {
  pattern = notebook.lab.catalog.patterns[id]

  <Card figure={pattern.figure} name={pattern.name}/>
}

pub view PatternPair(design: Design) {
  <span
    class="pair"
    role="img"
    aria-label="{words.pattern(design.first)} and {words.pattern(design.second)}"
  >
    <PatternCard id={design.first}/>
    <PatternCard id={design.second}/>
  </span>
}

pub view Card(figure: Figure, name: Str) {
  repeats = figure.repeats

  <svg class="pattern" viewBox="-50 -50 100 100" aria-hidden="true" data-shape={figure.shape.name}>
    match figure.shape {
      :vertical => <Bars count={repeats} tilt={0}/>
      :horizontal => <Bars count={repeats} tilt={90}/>
      :rising => <Bars count={repeats} tilt={45}/>
      :falling => <Bars count={repeats} tilt={135}/>
      :checks => <Checks count={repeats}/>
      :rings => <Rings count={repeats}/>
      :spokes => <Blades count={repeats} is_curved={false}/>
      :pinwheel => <Blades count={repeats} is_curved={true}/>
      :dots => <Dots count={repeats}/>
      :artwork => <text y="13">{initials(name)}</text>
    }
  </svg>
}

view Bars(count: Int, tilt: Int) {
  period = 100.0 / F64(count)

  <g transform="rotate({tilt})">
    for bar in 0..count {
      <rect x={(F64(bar) + 0.25) * period - 50.0} y="-50" width={period / 2.0} height="100"/>
    }
  </g>
}

view Checks(count: Int) {
  side = 50.0 / F64(count)

  for row in 0..count * 2 {
    for column in 0..count {
      <rect
        x={F64(column * 2 + row % 2) * side - 50.0}
        y={F64(row) * side - 50.0}
        width={side}
        height={side}
      />
    }
  }
}

view Rings(count: Int) {
  width = 25.0 / F64(count)

  for ring in 0..count {
    <circle class="ring" r={(F64(ring) * 2.0 + 1.5) * width} stroke-width={width}/>
  }
}

view Blades(count: Int, is_curved: Bool) {
  angle = full_turn / F64(count * 2)
  (x, y) = (52.0 * angle.cos(), 52.0 * angle.sin())
  bend = if is_curved { 28 } else { 0 }  // An arc with no radius is a straight line.

  for blade in 0..count {
    <path
      transform="rotate({F64(blade) * 360.0 / F64(count)})"
      d="M0 0A{bend} {bend} 0 0 1 52 0A52 52 0 0 1 {x} {y}A{bend} {bend} 0 0 0 0 0z"
    />
  }
}

view Dots(count: Int) {
  for dot in 0..count {
    <circle cy="-28" r="9.5" transform="rotate({F64(dot) * 360.0 / F64(count) + 30.0})"/>
  }
}

fn initials(name: Str) -> Text {
  var letters = ""
  for word in name.words() {
    if letters.char_count() < 2 and word.chars.list().first() is some(letter) {
      letters.push_char(letter)
    }
  }

  letters.upper_ascii()
}
