// The terms that a student is set if she gets each one right.
fn flawless_run(take progress: Progress, count: Int) -> List<(Aim, Level)> {
  var run = List<(Aim, Level)>()
  for _ in 0..count {
    aim = progress.next_aim()
    run.push((aim, progress.level_for(aim)))
    if aim is :only(trap) { progress.note_clean(trap) }
  }

  run
}

test "a new student meets each trap small, then larger, and then mixed" {
  expect flawless_run(Progress {}, 7) == [
    (:only(:shadowing), :small), (:only(:scope), :small), (:only(:capture), :small),
    (:only(:shadowing), :medium), (:only(:scope), :medium), (:only(:capture), :medium),
    (:mixed, :large),
  ]
}

test "the latest slip is drilled twice, and then the one before it" {
  var progress = Progress {}
  progress.note_slip(:scope)
  progress.note_slip(:capture)
  expect flawless_run(progress, 5) == [
    (:only(:capture), :small), (:only(:capture), :medium),
    (:only(:scope), :small), (:only(:scope), :medium),
    (:only(:shadowing), :small),
  ]
}

test "three slips are drilled from the latest back, in whatever order they were made" {
  for first in Trap.all {
    for second in Trap.all.filter(trap => trap != first) {
      [third] = Trap.all.filter(trap => trap != first and trap != second) else panic("one is left")
      var progress = Progress {}
      for trap in [first, second, third] { progress.note_slip(trap) }
      expect flawless_run(progress, 7).map(term => term.0)
        == [third, third, second, second, first, first].map(trap => Aim.only(trap)) + [Aim.mixed]
    }
  }
}

test "the drill agrees with a plain stack of the terms that she owes" (marks: List<(Trap, Mark)>) {
  var progress = Progress {}, owed = List<Trap>()
  for (trap, mark) in marks {
    match mark {
      :slip => {
        progress.note_slip(trap)
        owed = owed.filter(other => other != trap) + [trap, trap]
      }
      :clean => {
        progress.note_clean(trap)
        if owed.find(trap) is some(at) { owed.remove(at) }
      }
    }

    expect progress.next_slip() == owed.last()
    expect flawless_run(progress, owed.size).map(term => term.0)
      == owed.reversed().map(next => Aim.only(next))
  }
}

test "only the last ten marks are kept" {
  var progress = Progress {}
  progress.note_slip(:scope)
  for _ in 0..9 { progress.note_clean(:scope) }
  progress.note_slip(:scope)
  expect progress.scope.recent == List.filled(9, Mark.clean) + [Mark.slip]
}
