// Puts a bee in an experiment, from her pane or from its page.
import widgets/dialog
import widgets/toasts
import ../notebook
import ../rules/bees { BeeId }
import ../rules/experiments { ExperimentId }
import ../words

// It asks first, since a group that could be drawn again wouldn't be random.
pub action enroll(bee: BeeId, experiment: ExperimentId) {
  skip if running

  question = "Enroll {words.bee(bee)} in {words.experiment(experiment)}?"
  detail =
    "She'll go in the smallest group, or be drawn by lot if there's a tie. This can't be undone."
  edition = notebook.edition
  if not await dialog.confirm(question, detail: detail, accept: "Enroll her") { return }

  // Meanwhile, another tab may have opened a register in which this id is a different bee.
  if notebook.edition != edition {
    return toasts.show("The register was replaced, so nobody was enrolled.", kind: :error)
  }

  assign(bee, experiment)
}

fn assign(bee: BeeId, experiment: ExperimentId) {
  group = notebook.enroll(bee, experiment) catch refusal {
    return toasts.show(words.refusal(refusal), kind: :error)
  }

  toasts.show(
    "{words.bee(bee)} is in {group.label}, {words.reward(experiment, group)}.",
    kind: :success,
  )
}
