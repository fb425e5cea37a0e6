import ./diagnosis { diagnose }
import ./line { Binder, Line, text_of }
import ./links { wrong_links }
import ./owner { owner_of, owners_in }
import ./parse { max_length, try_parse }
import ./slip
import ./students {
  Habit, RenamingHabit, by_find_and_replace, with_one_item_bodies, ways_to_close_one_binder,
}
import ./substitution { Substitution }
import ./term { Name }
import ./working

const aims: List<Aim> = [:only(:shadowing), :only(:scope), :only(:capture), :mixed]

// The record never asks for a large one of these.
const renaming_aims: List<Aim> = [:renaming(:shadowing), :renaming(:scope)]

fn aims_and_levels() -> List<(Aim, Level)> {
  aims.flat_map(aim => Level.all.map(level => (aim, level)))
    + renaming_aims.flat_map(aim => [(aim, Level.small), (aim, Level.medium)])
    + [(Aim.only(:recursion), Level.small), (Aim.renaming(:recursion), Level.small)]
}

// What each of her mistakes is put down to.
fn blamed_in_answer(habit: Habit, task: Substitution) -> List<Trap?> {
  diagnose(task, habit.answer(task)).map(finding => slip.trap_behind(finding.slip))
}

fn blamed_in_arrows(habit: Habit, task: Substitution) -> List<Trap?> {
  wrong_links(Line.of(task.body), habit.arrows(task.body))
    .map(wrong => links.trap_behind(wrong.slip))
}

test "each trap in a term catches a student who has that habit, and nobody is told of another" {
  set_time_limit(120s)
  (aim, level) = each(aims_and_levels())
  knows_lets = each(false, true)
  for seed in 0..40 {
    problem = generate(aim, level, seed, knows_lets: knows_lets)
    for habit in Habit.all {
      for blamed in [blamed_in_arrows(habit, problem.task), blamed_in_answer(habit, problem.task)] {
        expect blamed.all(trap => trap == some(habit.trap))
        if problem.traps.has(habit.trap) { expect not blamed.is_empty() }
      }
    }
  }
}

test "a term for a slip in a renaming catches each such habit, and nobody is told of another" {
  set_time_limit(120s)
  (aim, level) = each(aims_and_levels().filter(it => it.0 is :renaming(_)))
  trap = aim.trap() else panic("a renaming is for one trap")
  knows_lets = each(false, true)
  for seed in 0..100 {
    problem = generate(aim, level, seed, knows_lets: knows_lets)
    expect problem.traps == Trap.all.filter(it => it == trap or it is :capture)
    expect working.renamings(problem.task).size == 1
    for habit in RenamingHabit.all {
      findings = diagnose(problem.task, habit.answer(problem.task))
      expect findings.all(finding => slip.trap_behind(finding.slip) == some(habit.trap))
      if habit.trap == trap { expect not findings.is_empty() }
    }
  }
}

test "closing λs early is put down to scope, whichever names she does it to" {
  set_time_limit(120s)
  (aim, level) = each(aims_and_levels())
  knows_lets = each(false, true)
  for seed in 0..20 {
    task = generate(aim, level, seed, knows_lets: knows_lets).task
    var choices: List<List<Name>> = [[]]
    for name in Set.of(Line.of(task.body).binders.map(binder => binder.name)) {
      choices = choices + choices.map(names => names + [name])
    }

    for names in choices {
      body = with_one_item_bodies(task.body, names)
      if body == task.body { continue }
      findings = diagnose(task, Substitution { ..task, body }.result())
      expect findings.map(finding => slip.trap_behind(finding.slip)) == [some(Trap.scope)]
    }
  }
}

test "closing any one binder early, at any point, is put down to scope" {
  set_time_limit(120s)
  (aim, level) = each((Aim.only(:scope), Level.medium), (Aim.mixed, Level.large))
  for seed in 0..100 {
    task = generate(aim, level, seed, knows_lets: true).task
    for body in ways_to_close_one_binder(task.body) {
      findings = diagnose(task, Substitution { ..task, body }.result())
      expect findings.map(finding => slip.trap_behind(finding.slip)) == [some(Trap.scope)]
    }
  }
}

// With a longer replacement, what she types has extra λs or can't be read.
test "changing the name everywhere, binders too, is never a right answer" {
  set_time_limit(120s)
  (aim, level) = each(aims_and_levels())
  knows_lets = each(false, true)
  for seed in 0..25 {
    problem = generate(aim, level, seed, knows_lets: knows_lets)
    answer = try_parse(by_find_and_replace(problem.task)) else continue
    expect not diagnose(problem.task, answer).is_empty()
  }
}

test "terms are small and varied, and their answers can be typed" {
  set_time_limit(120s)
  (aim, level) = each(aims_and_levels())
  var seen = Set<Text>()
  knows_lets = each(false, true)
  for seed in 0..40 {
    task = generate(aim, level, seed, knows_lets: knows_lets).task
    line = Line.of(task.body)
    expect line.binders.size <= 4 and line.uses.size <= 6
    expect text_of(task.result()).char_count() <= max_length
    seen.add(text_of(task.body))
  }

  expect seen.size >= 30
}

// These have the least room for a name that defeats find-and-replace.
test "the smallest terms seldom repeat, and have at most five uses" {
  set_time_limit(120s)
  trap = each(Trap.shadowing, :scope, :recursion)
  tasks = List.filled_by(100, seed => generate(:only(trap), :small, seed).task)
  expect Set.of(tasks).size >= 85
  expect tasks.all(task => Line.of(task.body).uses.size <= 5)
}

// The binders that make a term's traps, other than the let's own.
fn binders_at_fault(problem: Problem) -> List<Binder> {
  (task, line) = (problem.task, Line.of(problem.task.body))
  var found = working.renamings(task).map(renaming => line.binders[renaming.binder])
  for index, binder in line.binders {
    owned = line.uses.filter(use => owner_of(line, use) == :binder(index))
    shadows = owned.any(use => line.binders.count(other => other.could_own(use)) > 1)
    is_cut = problem.traps.has(:scope) and binder.name == task.name and owned.size > 1
    if shadows or is_cut { found.push(binder) }
  }

  found
}

test "once she knows lets, about half of the other terms have one, often as the binder at fault" {
  set_time_limit(120s)
  (aim, level) = each(aims_and_levels().filter(it => it.0.trap() != some(Trap.recursion)))
  problems = List.filled_by(60, seed => generate(aim, level, seed, knows_lets: true))
  with_let = problems.filter(problem => problem.task.body.has_let())
  at_fault = with_let.count(problem => binders_at_fault(problem).any(it => it.kind is :let))
  expect 20 <= with_let.size <= 40 and at_fault * 3 >= with_let.size
  expect with_let.any(problem => problem.traps.has(:recursion)) == (aim is :mixed)
}

test "a term for the let's trap has a let x that owns a use, and a free x in its definition" {
  set_time_limit(120s)
  aim = each(Aim.only(:recursion), Aim.renaming(:recursion))
  for seed in 0..40 {
    task = generate(aim, :small, seed).task
    line = Line.of(task.body)
    renamed = working.renamings(task).map(renaming => renaming.binder)
    var tempting = List<Name>()
    for index, binder in line.binders {
      definition = line.uses.filter(use => binder.at < use.at < binder.dot)
      if definition.any(use => use.name == binder.name and owner_of(line, use) is :free) {
        expect owners_in(line).has(:binder(index))
        tempting.push(binder.name)
      } else {
        expect not renamed.has(index)
      }
    }

    expect tempting.has(task.name) and renamed.size == if aim is :only(_) { 0 } else { 1 }
    expect line.binders.size <= 3 and line.uses.size <= 5
  }
}
