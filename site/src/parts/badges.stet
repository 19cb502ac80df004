// The badges for a bee's standing, her stage in a study, and what a visit counts as.
import ../rules/results { Stage }
import ../rules/standing { Standing }
import ../rules/visits { Effect }

pub view StandingBadge(standing: Standing) {
  <span
    class="badge"
    class.primary={standing == :training}
    class.success={standing == :available}
    class.danger={standing == :excluded}
  >
    {standing.label}
  </span>
}

pub view StageBadge(stage: Stage) {
  <span
    class="badge"
    class.primary={stage == :training}
    class.success={stage == :finished}
    class.warning={stage == :missing}
    class.danger={stage == :dropped}
  >
    {stage.label}
  </span>
}

pub view EffectBadge(effect: Effect) {
  <span
    class="badge"
    class.success={effect == :trial}
    class.warning={effect is :exposure | :possible_exposure}
    class.danger={effect == :struck}
  >
    {effect.label}
  </span>
}
