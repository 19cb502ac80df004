// Puts a bee in an experiment, from her pane or from its page.
import widgets/toasts
import ../notebook
import ../questions
import ../rules/bees { BeeId }
import ../rules/experiments { ExperimentId }
import ../words

// It asks first, since a group that could be drawn again wouldn't be random.
pub action enroll(bee: BeeId, experiment: ExperimentId) {
  skip if running

  question = "Enroll {words.bee(bee)} in {words.experiment(experiment)}?"
  detail =
    "She'll go in the smallest group, or be drawn by lot if there's a tie. This can't be undone."
  if await questions.confirm(question, detail, "Enroll her") { assign(bee, experiment) }
}

fn assign(bee: BeeId, experiment: ExperimentId) {
  group = notebook.enroll(bee, experiment) catch refusal {
    return toasts.show(words.refusal(refusal), kind: :error)
  }

  toasts.show(
    "{words.bee(bee)} is in {group.label}, {words.reward(experiment, group)}.",
    kind: :success,
  )
}
