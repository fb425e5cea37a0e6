import ./aim { Aim }
import ./binding { binder_count }
import ./generator { generate }
import ./students { Habit, RenamingHabit }

spec fn makes_the_mistake(task: Substitution, answer: Term, is_in_renaming: Bool) -> Bool {
  any binder in 0..binder_count(task.body) {
    any use in 0..use_count(task.body) {
      if is_in_renaming {
        renames_in_definition(task.body, answer, binder, use) and must_be_renamed(task, binder)
      } else {
        leaves_in_definition(task, answer, binder, use)
      }
    }
  }
}

test "the mistakes that the claims name are those of the students in the tests" {
  set_time_limit(120s)
  aim = each(Aim.only(:recursion), Aim.renaming(:recursion))
  task = generate(aim, :small, each(0..10)).task
  unreplaced = Habit.takes_let_as_recursive.answer(task)
  renamed = RenamingHabit.renames_definition.answer(task)
  claim makes_the_mistake(task, unreplaced, false) and not makes_the_mistake(task, unreplaced, true)
  claim makes_the_mistake(task, renamed, true) == (aim is :renaming(_))
  claim not makes_the_mistake(task, renamed, false)
}
