// Changes to how the lab is set up: its waiting period, paints, patterns and experiments.
part of register

// A longer wait is refused while it would bring back a bee whose mark has gone to another.
pub fn Register.set_waiting_days(edit self, days: WaitingDays, now: Moment) {
  claim if fails { identical(self, old self) } else { @waiting_days == days }
  claim if succeeds and days > old @waiting_days {
    every id in 0..@bees.size { @heir(id) is none or not @may_be_alive(id, now) }
  }

  claim @lengthened_at
    == if succeeds and days > old @waiting_days { some(now) } else { old @lengthened_at }

  // It's refused for no other reason.
  claim if fails {
    days > @waiting_days and any id in 0..@bees.size {
      @bees[id].death is none
        and @heir(id) is not none
        and now <= @bees[id].last_sign_at + 24h * days
    }
  }

  if days > @waiting_days {
    for id, bee in @bees {
      if bee.may_be_alive(days, now) and @heir(id) is not none { fail Refusal.already_reissued(id) }
    }

    @lengthened_at = now
  }

  @waiting_days = days
}

pub fn Register.uses_paint(self, id: PaintId) -> Bool {
  claim result == records.is_used(self, id)

  @bees.any(it => it.mark.dots().has(id)) or @visits.any(it => it.sighting.glimpse.dots().has(id))
}

pub fn Register.save_paint(edit self, id: PaintId, paint: Paint, lookalikes: [PaintId]) {
  claim if succeeds {
    @paints.all[id] == paint and every other: PaintId {
      other == id or @paints.are_alike(id, other) == lookalikes.has(other)
    }
  }

  claim if fails {
    identical(self, old self)
  } else {
    @paints.all.size == max(old @paints.all.size, id + 1)
  }

  // No other paint changes, and nor does whether any two others look alike.
  claim every other, was in old @paints.all { other == id or @paints.all[other] == was }
  claim every a: PaintId {
    every b: PaintId {
      a == id or b == id or @paints.are_alike(a, b) == (old @paints).are_alike(a, b)
    }
  }

  // Its color, look-alikes and stock can change even while it's in use.
  claim if fails :paint_in_use {
    records.is_used(self, id)
      and (paint.name != @paints.all[id].name or paint.letter != @paints.all[id].letter)
  }

  if @uses_paint(id) {
    was = @paints.all[id]
    if paint.name != was.name or paint.letter != was.letter { fail Refusal.paint_in_use }
  }

  @paints.save(id, paint, lookalikes)
}

pub fn Register.save_pattern(edit self, id: PatternId, pattern: Pattern) {
  claim if fails { identical(self, old self) } else { @catalog.patterns[id] == pattern }
  claim if succeeds {
    @catalog.patterns.size == max(old @catalog.patterns.size, id + 1)
  }

  claim every other, was in old @catalog.patterns { other == id or @catalog.patterns[other] == was }

  @catalog.save_pattern(id, pattern)
}

pub fn Register.has_begun(self, id: ExperimentId) -> Bool {
  @enrollments.any(it => it.experiment == id) or @visits.any(it => it.sighting.experiment == id)
}

pub fn Register.save_experiment(edit self, id: ExperimentId, experiment: Experiment) {
  claim if fails { identical(self, old self) } else { @catalog.experiments[id] == experiment }
  claim if succeeds {
    @catalog.experiments.size == max(old @catalog.experiments.size, id + 1)
  }

  claim every other, was in old @catalog.experiments {
    other == id or @catalog.experiments[other] == was
  }

  claim if fails :design_in_use { records.is_begun(self, id) }

  // Closing it, reopening it or changing its question is never refused.
  claim if (old @catalog).experiments.get(id) is some(was)
      and was.name == experiment.name
      and was.design == experiment.design {
    succeeds
  }

  if @has_begun(id) and experiment.design != @design(id) { fail Refusal.design_in_use }
  @catalog.save_experiment(id, experiment)
}
