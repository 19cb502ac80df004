// A row of paints to choose from for each of a mark's three dots.
import colors { Color }
import palette
import ../notebook
import ../rules/glimpses { Glimpse }
import ../rules/marks { Spot }
import ../rules/paints { PaintId }

// An observer may miss a dot, or see a paint that has since run out. Someone painting a bee can't.
pub type Purpose = observing | painting

pub view PaintPicker(glimpse: Glimpse, purpose: Purpose, on.pick: Glimpse) {
  live offered = notebook.lab.paints.ids()
    .filter(id => purpose == :observing or notebook.lab.paints.is_in_stock(id))

  for spot in Spot.all {
    dot = glimpse.dots()[Int(spot)]
    <div class="spot" role="radiogroup" aria-label={spot.label}>
      <p class="eyebrow">{spot.label}</p>
      <div class="choices">
        if purpose == :observing {
          <Choice
            spot={spot}
            paint={none}
            is_chosen={dot is none}
            on.pick={on.pick(glimpse.with_dot(spot, none))}
          />
        }
        for id in @offered {
          <Choice
            spot={spot}
            paint={id}
            is_chosen={dot == id}
            on.pick={on.pick(glimpse.with_dot(spot, id))}
          />
        }
      </div>
    </div>
  }
}

view Choice(spot: Spot, paint: PaintId?, is_chosen: Bool, on.pick) {
  live name = paint.map(id => "{notebook.lab.paints.all[id].name}") else "not seen"

  <span class="choice" data-tip={@name}>
    <input
      type="radio"
      name={spot.name}
      aria-label="{spot.label}: {@name}"
      checked={is_chosen}
      on.change={on.pick()}
    />
    if paint is some(id) {
      <Swatch id={id}/>
    } else {
      <span class="swatch unseen" aria-hidden="true">"?"</span>
    }
  </span>
}

// A paint's letter is on it too, for those who can't tell the colors apart.
pub view Swatch(id: PaintId) {
  paint = notebook.lab.paints.all[id]

  <span
    class="swatch"
    class.on-dark={is_dark(paint.color)}
    style.background-color={paint.color}
    aria-hidden="true"
  >
    {paint.letter}
  </span>
}

fn is_dark(color: Color) -> Bool {
  palette.contrast(color, colors.rgb(255, 255, 255)) > palette.contrast(color, colors.rgb(0, 0, 0))
}
