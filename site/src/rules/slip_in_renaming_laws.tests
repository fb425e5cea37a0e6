import ./aim { Level }
import ./binding
import ./generator { generate }
import ./students { RenamingHabit }

spec fn slips_in_renaming(term: Term, answer: Term, is_scope: Bool) -> Bool {
  any binder in 0..binder_count(term) {
    any use in 0..use_count(term) {
      if is_scope {
        leaves_behind(term, answer, binder, use)
      } else {
        // The law also covers a binder elsewhere that just happens to have the use's name.
        binding.encloses(term, binder, use) and renames_past(term, answer, binder, use)
      }
    }
  }
}

test "the slips that the claim names are those of the students in the tests" {
  set_time_limit(120s)
  habit = each(RenamingHabit.all.filter(it => it.trap is not :recursion))
  level = each(Level.small, Level.medium)
  task = generate(:renaming(habit.trap), level, each(0..10), knows_lets: each(false, true)).task
  answer = habit.answer(task)
  claim slips_in_renaming(task.body, answer, habit.trap is :scope)
  claim not slips_in_renaming(task.body, answer, habit.trap is not :scope)
}
