// Each group's share of right choices, block by block.
import ../rules/experiments { Design, Group }
import ../rules/results { Progress, Score }
import ../words

// The plot's edges, in the drawing's own units.
const left = 44
const right = 524
const top = 12
const bottom = 212

pub view LearningCurve(design: Design, members: [Progress]) {
  size = results.block_size(design.trials)
  blocks = design.trials.ceil_div(size)

  <svg class="curve" viewBox="0 0 532 256" role="group" aria-label="Learning curves">
    for percent in [0, 25, 50, 75, 100] {
      <line
        class.chance={percent == 50}
        x1={left}
        x2={right}
        y1={y_of(percent)}
        y2={y_of(percent)}
      />
      <text class="share" x={left - 8} y={y_of(percent) + 4}>"{percent}%"</text>
    }
    <text class="share" x={right} y={y_of(50) + 14}>"chance"</text>
    for block in 0..blocks {
      <text class="block" x={x_of(block, blocks)} y={bottom + 18}>{span(design, block)}</text>
    }
    <text class="axis" x={(left + right) / 2} y={bottom + 38}>"Trials"</text>
    for group in design.groups() {
      <Line
        design={design}
        group={group}
        scores={results.curve(results.counted(members, group), size)}
        blocks={blocks}
      />
    }
  </svg>
}

view Line(design: Design, group: Group, scores: [Score], blocks: Int) {
  live points = List.filled_by(
    scores.size,
    block => (x_of(block, blocks), y_of(scores[block].percent() else panic("a block has a trial"))),
  )

  // Each group is set a little to one side, so that equal scores don't hide each other.
  <g class="group-{group.name}" transform="translate({Int(group) * 6 - 3} 0)">
    <polyline points={@points.map(((x, y)) => "{x},{y}").join(" ")}/>
    for block, (x, y) in @points key block {
      label = "{group.label}, trials {span(design, block)}: {words.score(scores[block])}"
      <circle cx={x} cy={y} r="5" tabindex="0" role="img" aria-label={label} data-tip={label}/>
    }
  </g>
}

fn x_of(block: Int, blocks: Int) -> Int { left + (right - left) * (block * 2 + 1) / (blocks * 2) }

fn y_of(percent: Int) -> Int { bottom - (bottom - top) * percent / 100 }

fn span(design: Design, block: Int) -> Text {
  size = results.block_size(design.trials)
  (first, last) = (block * size + 1, min((block + 1) * size, design.trials))
  if first == last { "{first}" } else { "{first}–{last}" }
}
