import ../testing/labs { e1_to_e3 }
import ../testing/shorthand { day, mark, seen }

// What can happen to RWB while she trains in E3, which rules out Rings. Those are on show at E1.
table Event         | code: Str | experiment: Size | choice: Size | is_stray: Bool {
  trial             | "RWB"     | 2                | 4            | false
  struck_trial      | "RWB"     | 2                | 5            | false
  unclear_at_home   | "R??"     | 2                | 4            | false
  at_e1             | "RWB"     | 0                | 1            | true
  unclear_at_e1     | "R?B"     | 0                | 0            | true
  fit_while_missing | "R?B"     | 0                | 0            | true
  another_at_e1     | "RGB"     | 0                | 0            | false
  at_e2             | "RWB"     | 1                | 2            | false
}

test "in any four visits, a trial is flagged just if she may have strayed before it" {
  var lab = e1_to_e3(), today = 0, has_strayed = false, expected: List<Text> = ["strayed"]
  for code in ["RWB", "RGB"] { _ = lab.mark_bee(mark(code), "", day(0)) }
  _ = lab.enroll(0, 2, day(0), 0)
  for _ in 0..4 {
    event = Event.all[each(0..Event.all.size)]
    if event == :fit_while_missing {
      today += 61
      _ = lab.log_visit(seen("RGB"), day(today))
      expected.push("")
    }

    // This keeps both bees alive, so that a half-seen mark is nobody's trial.
    if event == :unclear_at_home {
      for code in ["RWB", "RGB"] { _ = lab.log_visit(seen(code), day(today)) }
      expected.append(["", ""])
    }

    _ = lab.log_visit(seen(event.code, at: event.experiment, chose: event.choice), day(today))
    if event == :struck_trial { lab.strike(lab.visits.size - 1) }
    has_strayed = has_strayed or event.is_stray
    expected.push(if event != :trial { "" } else if has_strayed { "1" } else { "0" })
  }

  expect csv.rows(of_visits(lab, lab.visit_ids()), ',').map(cells => copy cells[cells.size - 1])
    == expected
}
