// The lab's register. Other files can read it, but every change to it is made here.
import json { Json }
import ./bees { Bee, BeeId, WaitingDays }
import ./marks { Mark }
import ./paints { Paint, PaintId, Paintbox }

pub type Refusal = mark_taken(BeeId) | out_of_stock | already_reissued(BeeId)

pub type Register {
  pub readonly waiting_days: WaitingDays,
  pub readonly paints: Paintbox,
  pub readonly bees: List<Bee> = [],
}
  claim every bee in @bees {
    bee.mark.is_from(@paints) and bee.marked_at <= bee.last_sign_at
  }
  // There's no sign of a bee once her mark has gone to another.
  // allow(slow-guard): each bee is painted by hand, so there are only hundreds.
  claim every later in 0..@bees.size {
    every earlier in 0..later {
      @bees[earlier].mark != @bees[later].mark
        or @bees[earlier].last_sign_at < @bees[later].marked_at
    }
  }

pub Register is Json

pub fn Register.new() -> Register { Register { waiting_days: 60, paints: paints.starter_box() } }

pub fn Register.bee_ids(self) -> List<BeeId> { List.filled_by(@bees.size, id => id) }

pub fn Register.may_be_alive(self, id: BeeId, now: Moment) -> Bool {
  @bees[id].may_be_alive(@waiting_days, now)
}

// The bee who may still be wearing this mark.
pub fn Register.wearer(self, mark: Mark, now: Moment) -> BeeId? {
  @bees.find_where(bee => bee.mark == mark and bee.may_be_alive(@waiting_days, now))
}

// The next bee who was given this one's mark.
pub fn Register.heir(self, id: BeeId) -> BeeId? {
  claim (result is none)
    == every later in id + 1..@bees.size { @bees[later].mark != @bees[id].mark }

  for later in id + 1..@bees.size {
    if @bees[later].mark == @bees[id].mark { return later }
  }

  none
}

pub fn Register.suggest_mark(self, now: Moment, declined: [Mark]) -> Mark? {
  worn = @bees.filter(bee => bee.may_be_alive(@waiting_days, now)).map(bee => bee.mark)
  marks.suggest(@paints, worn, @bees.map(bee => bee.mark), declined)
}

pub fn Register.mark_bee(edit self, mark: Mark, name: Str, now: Moment) -> BeeId {
  spec has_waited = every bee in old @bees {
    bee.mark != mark or now > bee.last_sign_at + 24h * (old @waiting_days)
  }

  claim succeeds == (has_waited and mark.is_in_stock(old @paints))
  claim if fails {
    identical(self, old self)
  } else {
    result == old @bees.size and @bees[result].mark == mark
  }

  if @wearer(mark, now) is some(wearer) { fail Refusal.mark_taken(wearer) }
  if not mark.is_in_stock(@paints) { fail Refusal.out_of_stock }
  @bees.push(Bee { mark, marked_at: now, last_sign_at: now, name })
  @bees.size - 1
}

pub fn Register.describe_bee(edit self, id: BeeId, name: Str, notes: Str) {
  @bees[id] = Bee { ..@bees[id], name, notes }
}

// A longer wait is refused while it would bring back a bee whose mark has gone to another.
pub fn Register.set_waiting_days(edit self, days: WaitingDays, now: Moment) {
  claim if fails { identical(self, old self) } else { @waiting_days == days }
  claim if succeeds and days > old @waiting_days {
    every id in 0..@bees.size { @heir(id) is none or not @may_be_alive(id, now) }
  }

  if days > @waiting_days {
    for id, bee in @bees {
      if bee.may_be_alive(days, now) and @heir(id) is not none { fail Refusal.already_reissued(id) }
    }
  }

  @waiting_days = days
}

pub fn Register.save_paint(edit self, id: PaintId, paint: Paint, lookalikes: [PaintId]) {
  @paints.save(id, paint, lookalikes)
}
