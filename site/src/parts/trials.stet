// One bee's trials in one experiment.
import ../rules/results { Progress }
import ../words

// A square for each trial, in order, which is filled if she chose her target.
pub view TrialStrip(outcomes: [Bool], planned: Int) {
  <span
    class="strip"
    role="img"
    aria-label="{words.score(results.score(outcomes))}, out of {planned} planned"
  >
    for trial in 0..max(planned, outcomes.size) {
      <i class.right={outcomes.get(trial) == true} class.wrong={outcomes.get(trial) == false}></i>
    }
  </span>
}

pub view StrayWarning(progress: Progress) {
  if progress.stray_sight is some(pattern) and progress.stage != :dropped {
    when = if progress.did_stray_before_joining { "before" } else { "since" }
    <small class="warning stray">
      "She may have seen {words.pattern(pattern)} at another experiment {when} she joined."
    </small>
  }
}
