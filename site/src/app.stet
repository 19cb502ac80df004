// The frame around every screen.
import calls { CallError }
import icons { Icon }
import router
import widgets/dialog
import widgets/toasts
import widgets/tooltips
import ./screens/bee_list
import ./screens/bee_pane
import ./screens/bench
import ./screens/experiment_list
import ./screens/experiment_page
import ./screens/paint_list
import ./screens/pattern_list
import ./screens/visit_log

pub view Layout(children: view()) {
  <div class="shell side">
    <header class="dark">
      <a class="brand" href="/"><img src="/icon.svg" alt=""/>"Marked Bee Register"</a>
      <nav>
        <a href="/" aria-current={current("")}><Icon name={icons.eye}/>"Bench"</a>
        <a href="/bees" aria-current={current("bees")}><Icon name={icons.bug}/>"Bees"</a>
        <a href="/experiments" aria-current={current("experiments")}>
          <Icon name={icons.flask_conical}/>"Experiments"
        </a>
        <a href="/visits" aria-current={current("visits")}><Icon name={icons.list}/>"Visits"</a>
        <a href="/patterns" aria-current={current("patterns")}>
          <Icon name={icons.target}/>"Patterns"
        </a>
        <a href="/paints" aria-current={current("paints")}><Icon name={icons.palette}/>"Paints"</a>
      </nav>
    </header>
    <main class="flow">children()</main>
  </div>
  <dialog.ConfirmDialog/>
  <toasts.ToastList/>
  <tooltips.Tooltips/>
}

fn current(section: Str) -> Literal? {
  if (router.segments().first() else "") == section { "page" } else { none }
}

view NotFound(error: CallError) at else in Layout {
  <title>"Not found · Marked Bee Register"</title>
  <p class="empty">"There's nothing at this address."</p>
}
