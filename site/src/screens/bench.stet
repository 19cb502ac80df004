// The screen that's open during a session: say what you saw, find out who she is, and log it.
import ../app { Layout }
import ../notebook
import ../parts/mark_art { BeePortrait }
import ../parts/paint_picker { PaintPicker }
import ../rules/glimpses { Glimpse }
import ./candidates { Candidates }
import ./marking { MarkButton }

view Bench() at "/" in Layout {
  var code = ""
  var is_color_unsure = false
  var is_side_unsure = false

  // It's none while the code has a mistake in it.
  live glimpse = glimpses.from_code(notebook.lab.paints, @code).map(dots => Glimpse {
    ..dots,
    is_color_unsure: @is_color_unsure,
    is_side_unsure: @is_side_unsure,
  })

  fn show(dots: Glimpse) { @code = dots.code(notebook.lab.paints) }

  // The light stays as it is from one bee to the next.
  fn clear() { (@code, @is_side_unsure) = ("", false) }

  <title>"Marked Bee Register"</title>
  <header>
    <hgroup>
      <h1>"Who's that bee?"</h1>
      <p>"Pick the dots that you saw, and the register narrows her down."</p>
    </hgroup>
    <MarkButton/>
  </header>
  <div class="bench">
    <section class="card sighting" aria-label="What you saw">
      <div class="picture">
        <BeePortrait glimpse={@glimpse else Glimpse {}}/>
        <div class="code-row">
          <input
            class="code"
            aria-label="Code"
            placeholder="???"
            autocomplete="off"
            spellcheck="false"
            aria-invalid={@glimpse is none}
            value={edit @code}
          />
          <button class="ghost small" disabled={@code.is_empty()} on.click={clear()}>
            "Clear"
          </button>
        </div>
      </div>
      <div class="stack">
        <PaintPicker glimpse={@glimpse else Glimpse {}} purpose={:observing} on.pick={show(value)}/>
      </div>
      <div class="doubts">
        <label>
          <input type="checkbox" role="switch" checked={edit @is_color_unsure}/>
          "Poor light: allow look-alike paints"
        </label>
        <label>
          <input type="checkbox" role="switch" checked={edit @is_side_unsure}/>
          "Left and right may be swapped"
        </label>
      </div>
    </section>
    <div class="stack">
      if @glimpse is some(glimpse) {
        <Candidates glimpse={glimpse} on.read={show(value)}/>
      } else {
        <p class="alert danger" role="alert">
          "A code is up to three paint letters, with ? for a dot that you didn't see, as in R?B."
        </p>
      }
    </div>
  </div>
}
