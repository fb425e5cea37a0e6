import ./diagnosis { diagnose }
import ./line { text_of }
import ./links { wrong_links }
import ./parse { max_length }
import ./slip
import ./students { Habit, RenamingHabit, closing_early }

const aims: List<Aim> = [:only(:shadowing), :only(:scope), :only(:capture), :mixed]

// The record never asks for a large one of these.
const renaming_aims: List<Aim> = [:renaming(:shadowing), :renaming(:scope)]

fn aims_and_levels() -> List<(Aim, Level)> {
  aims.flat_map(aim => Level.all.map(level => (aim, level)))
    + renaming_aims.flat_map(aim => [(aim, Level.small), (aim, Level.medium)])
    + [(Aim.only(:recursion), Level.small), (Aim.renaming(:recursion), Level.small)]
}

// What each of her mistakes is put down to.
fn blamed_in_answer(habit: Habit, task: Substitution) -> List<Trap?> {
  diagnose(task, habit.answer(task)).map(finding => slip.trap_behind(finding.slip))
}

fn blamed_in_arrows(habit: Habit, task: Substitution) -> List<Trap?> {
  wrong_links(Line.of(task.body), habit.arrows(task.body))
    .map(wrong => links.trap_behind(wrong.slip))
}

test "each trap in a term catches a student who has that habit, and nobody is told of another" {
  set_time_limit(120s)
  (aim, level) = each(aims_and_levels())
  for seed in 0..40 {
    problem = generate(aim, level, seed)
    for habit in Habit.all {
      for blamed in [blamed_in_arrows(habit, problem.task), blamed_in_answer(habit, problem.task)] {
        expect blamed.all(trap => trap == some(habit.trap))
        if problem.traps.has(habit.trap) { expect not blamed.is_empty() }
      }
    }
  }
}

test "a term for a slip in a renaming catches each such habit, and nobody is told of another" {
  set_time_limit(120s)
  (aim, level) = each(aims_and_levels().filter(it => it.0 is :renaming(_)))
  trap = aim.trap() else panic("a renaming is for one trap")
  for seed in 0..100 {
    problem = generate(aim, level, seed)
    expect problem.traps == Trap.all.filter(it => it == trap or it is :capture)
    expect working.renamings(problem.task).size == 1
    for habit in RenamingHabit.all {
      findings = diagnose(problem.task, habit.answer(problem.task))
      expect findings.all(finding => slip.trap_behind(finding.slip) == some(habit.trap))
      if habit.trap == trap { expect not findings.is_empty() }
    }
  }
}

test "closing λs early is put down to scope, whichever names she does it to" {
  set_time_limit(120s)
  (aim, level) = each(aims_and_levels())
  for seed in 0..20 {
    task = generate(aim, level, seed).task
    var choices: List<List<Name>> = [[]]
    for name in Set.of(Line.of(task.body).binders.map(binder => binder.name)) {
      choices = choices + choices.map(names => names + [name])
    }

    for names in choices {
      body = closing_early(task.body, names)
      if body == task.body { continue }
      findings = diagnose(task, Substitution { ..task, body }.result())
      expect findings.map(finding => slip.trap_behind(finding.slip)) == [some(Trap.scope)]
    }
  }
}

test "terms are small and varied, and their answers can be typed" {
  set_time_limit(120s)
  (aim, level) = each(aims_and_levels())
  var seen = Set<Text>()
  for seed in 0..40 {
    task = generate(aim, level, seed).task
    line = Line.of(task.body)
    expect line.binders.size <= 4 and line.uses.size <= 6
    expect text_of(task.result()).char_count() <= max_length
    seen.add(text_of(task.body))
  }

  expect seen.size >= 30
}
