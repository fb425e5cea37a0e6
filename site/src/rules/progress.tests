// The terms that a student is set if she gets each one right.
fn flawless_run(take progress: Progress, count: Int) -> List<(Aim, Level)> {
  var run = List<(Aim, Level)>()
  for _ in 0..count {
    aim = progress.next_aim()
    run.push((aim, progress.level_for(aim)))
    if aim is :only(trap) { progress.note_clean(trap) }
  }

  run
}

test "a new student meets each trap small, then larger, and then mixed" {
  expect flawless_run(Progress {}, 7) == [
    (:only(:shadowing), :small), (:only(:scope), :small), (:only(:capture), :small),
    (:only(:shadowing), :medium), (:only(:scope), :medium), (:only(:capture), :medium),
    (:mixed, :large),
  ]
}

test "the latest slip is drilled twice, and then the one before it" {
  var progress = Progress {}
  progress.note_slip(:scope)
  progress.note_slip(:capture)
  expect flawless_run(progress, 5) == [
    (:only(:capture), :small), (:only(:capture), :medium),
    (:only(:scope), :small), (:only(:scope), :medium),
    (:only(:shadowing), :small),
  ]
}

test "only the last ten marks are kept" {
  var progress = Progress {}
  progress.note_slip(:scope)
  for _ in 0..9 { progress.note_clean(:scope) }
  progress.note_slip(:scope)
  expect progress.scope.recent == List.filled(9, Mark.clean) + [Mark.slip]
}
