// The lab's waiting period, and the register as a whole: backing it up and replacing it.
import icons { Icon }
import widgets/toasts
import ../app { Layout }
import ../backups { OpenButton }
import ../notebook
import ../rules/bees { WaitingDays }
import ../rules/identity
import ../words
import ../rules/holds

view Settings() at "/settings" in Layout {
  <title>"Settings · Marked Bee Register"</title>
  <header><h1>"Settings"</h1></header>
  <div class="settings">
    <WaitingPeriod key={notebook.lab.waiting_days}/>
    <section class="card">
      <h2>"Backups"</h2>
      <p class="muted">
        "The register is kept in this browser and nowhere else. Download it often, and open that file to move to another device."
      </p>
      <div class="row">
        <button on.click={backups.download()}>
          <Icon name={icons.download}/>"Download a backup"
        </button>
        <OpenButton/>
      </div>
    </section>
    <section class="card">
      <h2>"Start again"</h2>
      <p class="muted">
        "An empty register knows nothing of the marks that are already flying, and will issue them again."
      </p>
      <div class="row">
        <button class="danger" on.click={backups.start_afresh()}>"Erase the register"</button>
      </div>
    </section>
  </div>
}

view WaitingPeriod() {
  var days: WaitingDays? = notebook.lab.waiting_days
  var problem: Text? = none

  live is_changed = @days is some(typed) and typed != notebook.lab.waiting_days

  fn save() {
    chosen = @days else return
    notebook.set_waiting_days(chosen) catch refusal {
      @problem = words.refusal(refusal)
      return
    }

    toasts.show("The waiting period is now {chosen.with_noun("day", "days")}.", kind: :success)
  }

  <form class="card" on.submit={save()}>
    <h2>"Waiting period"</h2>
    <p class="muted">
      "A bee counts as alive for this long after the last visit that could have been hers, and her mark goes to nobody else. Allow for winter bees, who can live for months."
    </p>
    <div class="row period">
      <label>
        "Days"
        <input
          type="number"
          required
          min="1"
          max={bees.max_waiting_days}
          value={edit @days}
          on.input={@problem = none}
        />
      </label>
      <button class="primary" disabled={not @is_changed}>"Save"</button>
    </div>
    if @problem is some(message) {
      <p class="alert danger" role="alert">{message}</p>
    } else if @days is some(typed) and freed_by(typed) is some(whose) {
      <p class="alert warning" role="status">"This would free the marks of {whose}."</p>
    }
  </form>
}

// The bees whose marks this wait would free, if there are any.
fn freed_by(days: WaitingDays) -> Text? {
  held = holds.held_marks(notebook.lab, notebook.lab.waiting_days, notebook.now)
  still_held = holds.held_marks(notebook.lab, days, notebook.now)
  freed = held.keys().filter(mark => not still_held.has(mark))
  dead = freed.count(mark => identity.dead_owner(notebook.lab, mark) is not none)
  living = freed.size - dead

  var parts = List<Text>()
  if living > 0 {
    parts.push("{living.with_noun("bee", "bees")} who may be alive under the present period")
  }

  if dead > 0 {
    parts.push("{dead.with_noun("bee", "bees")} recorded as dead")
  }

  if parts.is_empty() { none } else { parts.join(", and of ") }
}
