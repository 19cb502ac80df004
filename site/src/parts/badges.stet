// Small labels and links that several screens share.
import ../rules/standing { Standing }

pub view StandingBadge(standing: Standing) {
  <span
    class="badge"
    class.primary={standing == :training}
    class.success={standing == :available}
    class.danger={standing == :excluded}
  >
    {standing.label}
  </span>
}
