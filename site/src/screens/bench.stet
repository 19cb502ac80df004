// The screen that's open during a session: say what you saw, find out who she is, and log it.
import widgets/toasts
import ../app { Layout }
import ../bench_setup
import ../notebook
import ../parts/mark_art { BeePortrait }
import ../parts/paint_picker { PaintPicker }
import ../parts/visit_list { VisitList }
import ../questions
import ../rules/glimpses { Glimpse }
import ../rules/patterns { PatternId }
import ../rules/visits { Sighting, Visit }
import ../words
import ./candidates { Candidates }
import ./logging { LogCard }
import ./marking { MarkButton }

view Bench() at "/" in Layout {
  var code = ""
  var is_side_unsure = false
  var just_logged: Visit? = none

  // It's none while the code has a mistake in it.
  live glimpse = glimpses.from_code(notebook.lab.paints, @code).map(dots => Glimpse {
    ..dots,
    is_color_unsure: bench_setup.is_light_poor,
    is_side_unsure: @is_side_unsure,
  })

  task arrive {
    loop {
      bench_setup.arrive()

      // Back from another page may show this one as the browser kept it. By the next frame, it has
      // read what was saved meanwhile.
      await Window.wait_for(["pageshow"])
      _ = await Window.next_frame()
    }
  }

  fn show(dots: Glimpse) { @code = dots.code(notebook.lab.paints) }

  // The light stays as it is from one bee to the next.
  fn clear() { (@code, @is_side_unsure) = ("", false) }

  action log(choice: PatternId?) {
    skip if running

    sighting = Sighting { glimpse: @glimpse else return, experiment: bench_setup.station, choice }
    if sighting.glimpse.dots_seen() == 0 and not await confirm_unread() { return }
    @just_logged = notebook.log_visit(sighting)
    clear()
  }

  fn log_by_key(event: KeyEvent) {
    // With one of these held, a number switches the browser's tabs.
    if event.ctrl or event.alt or event.meta { return }

    shown: List<PatternId> = if bench_setup.station is some(id) {
      notebook.lab.design(id).shown()
    } else {
      []
    }

    number = event.key.to_int() else return
    event.prevent_default()
    if number == 0 { log(none) } else if shown.get(number - 1) is some(choice) { log(choice) }
  }

  <title>"Marked Bee Register"</title>
  <header>
    <hgroup>
      <h1>"Who's that bee?"</h1>
      <p class="wide-only">"Pick the dots that you saw, and the register narrows her down."</p>
    </hgroup>
    <MarkButton/>
  </header>
  <div class="bench">
    <section class="card sighting" aria-label="What you saw">
      <div class="picture">
        <BeePortrait glimpse={@glimpse else Glimpse {}}/>
        <div class="code-row">
          <input
            class="code"
            aria-label="Code"
            placeholder="???"
            autocomplete="off"
            spellcheck="false"
            aria-invalid={@glimpse is none}
            value={edit @code}
            on.keydown={log_by_key(event)}
          />
          <button class="ghost small" disabled={@code.is_empty()} on.click={clear()}>
            "Clear"
          </button>
        </div>
      </div>
      <div class="stack">
        <PaintPicker glimpse={@glimpse else Glimpse {}} purpose={:observing} on.pick={show(value)}/>
      </div>
      <div class="doubts">
        <label>
          <input
            type="checkbox"
            role="switch"
            checked={bench_setup.is_light_poor}
            on.change={bench_setup.set_light(checked)}
          />
          "Poor light: allow look-alike paints"
        </label>
        <label>
          <input type="checkbox" role="switch" checked={edit @is_side_unsure}/>
          "Left and right may be swapped"
        </label>
      </div>
    </section>
    <div class="stack outcome">
      if @glimpse is some(glimpse) {
        <Candidates glimpse={glimpse} on.read={show(value)}/>
        <LogCard
          glimpse={glimpse}
          station={bench_setup.station}
          on.move={bench_setup.move_to(value)}
          on.log={log(value)}
        />
      } else {
        <p class="alert danger" role="alert">
          "A code is up to three paint letters, with ? for a dot that you didn't see, as in R?B."
        </p>
      }
      <LatestVisits undoable={@just_logged} on.undo={@just_logged = none}/>
    </div>
  </div>
}

// This also catches a button that's pressed twice, since the first press clears the dots.
fn confirm_unread() -> Bool {
  await questions.confirm(
    "Log a marked bee without any of her dots?",
    "Every bee who could fit will count as having possibly made this visit. If there's only one, it counts as hers, and may be a trial.",
    "Log it anyway",
  )
}

// A death that's taken back in another tab changes whom a visit exposes, but it's the same visit.
fn is_as_logged(visit: Visit, logged: Visit) -> Bool {
  logged == Visit { ..visit, also_fit: logged.also_fit, dead_fit: logged.dead_fit }
}

view LatestVisits(undoable: Visit?, on.undo) {
  live ids = notebook.lab.visit_ids()

  fn undo(visit: Visit) {
    on.undo()
    notebook.undo_visit(visit) catch refusal { toasts.show(words.refusal(refusal), kind: :error) }
  }

  <section class="card latest" aria-label="Latest visits" tabindex="-1">
    <h3 class="eyebrow">"Latest visits"</h3>
    if @ids.is_empty() { <p class="muted">"None has been logged yet."</p> }
    <div aria-live="polite">
      <VisitList ids={@ids} most={4}>
        view buttons(id) {
          visit = notebook.lab.visits[id]
          if id == @ids.size - 1 and undoable is some(logged) and is_as_logged(visit, logged) {
            <button class="small" on.click={undo(copy visit)}>"Undo"</button>
          }
        }
      </VisitList>
    </div>
  </section>
}
