import ./samples { Sample }
import ./students { Habit }

test "the habits that the claims name are those of the students in the tests" (body: Sample) {
  task = Substitution { body: body.term(), name: "x", replacement: :use("w") }
  claim result_ignoring_binders(task) == Habit.ignores_shadows.answer(task)
  claim result_with_short_scopes(task) == Habit.stops_after_first_use.answer(task)
}
