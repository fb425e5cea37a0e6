// The terms that a student is set if she gets each one right.
fn flawless_run(take progress: Progress, count: Int) -> List<(Aim, Level)> {
  var run = List<(Aim, Level)>()
  for _ in 0..count {
    aim = progress.next_aim()
    run.push((aim, progress.level_for(aim)))
    match aim {
      :only(trap) => progress.note_clean(trap)
      :renaming(trap) => progress.note_clean(trap, on_renaming_term: true)
      :mixed => {}
    }
  }

  run
}

test "a new student meets three traps small, then larger, then lets, and then all mixed" {
  expect flawless_run(Progress {}, 9) == [
    (:only(:shadowing), :small), (:only(:scope), :small), (:only(:capture), :small),
    (:only(:shadowing), :medium), (:only(:scope), :medium), (:only(:capture), :medium),
    (:only(:recursion), :small), (:only(:recursion), :small),
    (:mixed, :large),
  ]
}

test "the latest slip is drilled twice, and then the one before it" {
  var progress = Progress {}
  progress.note_slip(:scope)
  progress.note_slip(:capture)
  expect flawless_run(progress, 5) == [
    (:only(:capture), :small), (:only(:capture), :medium),
    (:only(:scope), :small), (:only(:scope), :medium),
    (:only(:shadowing), :small),
  ]
}

test "four slips are drilled from the latest back, in whatever order they were made" {
  slips = [each(Trap.all), each(Trap.all), each(Trap.all), each(Trap.all)]
  if Set.of(slips).size < 4 { return }

  var progress = Progress {}
  for trap in slips { progress.note_slip(trap) }
  expect flawless_run(progress, 9).map(term => term.0)
    == slips.reversed().flat_map(trap => [Aim.only(trap), Aim.only(trap)]) + [Aim.mixed]
}

test "the drill agrees with a plain stack of the terms that she owes" (
  rounds: List<(Trap, Mark, Bool)>,
) {
  var progress = Progress {}, owed = List<Aim>()
  for (trap, mark, needed_renaming) in rounds {
    (ordinary, renaming) = (Aim.only(trap), Aim.renaming(trap))
    match mark {
      :slip => {
        if needed_renaming { progress.note([Entry { trap, outcome: :slip_in_renaming }]) }
        progress.note([Entry { trap, outcome: :slip }])
        aim = if needed_renaming or owed.has(renaming) { renaming } else { ordinary }
        owed = owed.filter(other => other != ordinary and other != renaming) + [aim, aim]
      }
      :clean => {
        progress.note([
          Entry { trap, outcome: if needed_renaming { :clean_on_renaming_term } else { :clean } },
        ])
        paid = owed.find_where(aim => aim == ordinary or (needed_renaming and aim == renaming))
        if paid is some(at) { owed.remove(at) }
      }
    }

    expect progress.next_slip() == owed.last()?.trap()
    expect progress.aim_at(trap) == if owed.has(renaming) { renaming } else { ordinary }
    expect flawless_run(progress, owed.size).map(term => term.0) == owed.reversed()
  }
}

test "a slip in a renaming is drilled twice on terms that need one, and no other term counts" {
  var progress = Progress {}
  progress.note([
    Entry { trap: :scope, outcome: :slip_in_renaming },
    Entry { trap: :scope, outcome: :slip },
  ])
  for _ in 0..3 { progress.note_clean(:scope) }
  expect progress.scope.recent == [Mark.slip, :clean, :clean, :clean]
  expect flawless_run(progress, 3)
    == [(:renaming(:scope), :small), (:renaming(:scope), :medium), (:only(:shadowing), :small)]
}

test "only the last ten marks are kept" {
  var progress = Progress {}
  progress.note_slip(:scope)
  for _ in 0..9 { progress.note_clean(:scope) }
  progress.note_slip(:scope)
  expect progress.scope.recent == List.filled(9, Mark.clean) + [Mark.slip]
}
