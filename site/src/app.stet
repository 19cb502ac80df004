// The frame around every screen.
import calls { CallError }
import icons { Icon }
import locale
import router
import widgets/dialog
import widgets/toasts
import widgets/tooltips
import ./backups
import ./bench_setup
import ./notebook
import ./questions
import ./rules/register { Register }
import ./rules/training
import ./sample
import ./screens/bee_list
import ./screens/bee_pane
import ./screens/bench
import ./screens/experiment_list
import ./screens/experiment_page
import ./screens/paint_list
import ./screens/pattern_list
import ./screens/settings
import ./screens/unreadable { Unreadable }
import ./screens/visit_log

// Nothing replaces the register unless someone has just agreed to that.
claim before notebook.replace_with(_, _) { dialog.confirm returned true }

// Every question checks that it's still about the same register.
claim never uses dialog.confirm except [questions.confirm]

// There's no other way to save a register, or to make an empty one. The bench saves only its setup.
claim never uses Storage.set except [
  notebook.replace_with,
  notebook.change,
  notebook.drop_copy,
  bench_setup.keep,
]

claim never uses Register.new except [backups.start_afresh, sample.season]

// A lot is fair only if it's drawn with the whole die.
claim before Random.below(faces) { faces == training.die_faces }

pub view Layout(children: view()) {
  <div class="shell side">
    <header class="dark">
      <a class="brand" href="/"><img src="/icon.svg" alt=""/>"Marked Bee Register"</a>
      <nav>
        <a href="/" aria-current={current("")}><Icon name={icons.eye}/>"Bench"</a>
        <a href="/bees" aria-current={current("bees")}><Icon name={icons.bug}/>"Bees"</a>
        <a href="/experiments" aria-current={current("experiments")}>
          <Icon name={icons.flask_conical}/>"Experiments"
        </a>
        <a href="/visits" aria-current={current("visits")}><Icon name={icons.list}/>"Visits"</a>
        <a href="/patterns" aria-current={current("patterns")}>
          <Icon name={icons.target}/>"Patterns"
        </a>
        <a href="/paints" aria-current={current("paints")}><Icon name={icons.palette}/>"Paints"</a>
      </nav>
      <div class="row">
        <a class="button ghost" href="/settings" aria-current={current("settings")}>
          <Icon name={icons.settings}/>"Settings"
        </a>
      </div>
    </header>
    <main class="flow" key={notebook.edition}>
      if notebook.is_unreadable {
        <Unreadable/>
      } else {
        <Notices/>
        children()
      }
    </main>
  </div>
  <dialog.ConfirmDialog/>
  <toasts.ToastList/>
  <tooltips.Tooltips/>
}

view Notices() {
  if notebook.lab.ahead_of_clock(notebook.now) is some(latest) {
    <div class="alert danger notice" role="alert">
      "This device's clock says that it's {locale.moment_date(notebook.now)}, but the latest mark or visit is dated {locale.moment_date(latest)}. Check the clock. Marks that are issued while it's behind will be freed early."
    </div>
  }
  if notebook.has_save_failed {
    <div class="alert danger notice" role="alert">
      <span>
        "This browser couldn't save the latest changes, and may be out of room. Download a backup before you close the page."
      </span>
      <button class="small" on.click={backups.download()}>"Download it now"</button>
    </div>
  }
  if notebook.is_sample {
    <div class="notice sample">
      <span>"This is a made-up season, so try anything."</span>
      <button class="link" on.click={backups.start_afresh()}>"Start your own register"</button>
    </div>
  }
}

fn current(section: Str) -> Literal? {
  if (router.segments().first() else "") == section { "page" } else { none }
}

view NotFound(_error: CallError) at else in Layout {
  <title>"Not found · Marked Bee Register"</title>
  <p class="empty">"There's nothing at this address."</p>
}
