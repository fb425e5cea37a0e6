// Makes up problems. It grows terms at random until one has just the collision that's wanted.
import random { Rng }
import ./aim { Aim, Level }
import ./binding_laws
import ./growing { Lets, random_names, random_task }
import ./habit_laws { binds, result_ignoring_binders, result_with_short_scopes }
import ./line { Line }
import ./owner { owner_of, owners_in }
import ./problem { Problem, Source, invites_bad_renaming }
import ./shape { are_equivalent }
import ./substitution { Substitution }
import ./trap { Trap }
import ./trap_laws { has_recursion, has_renaming_for }
import ./working

// A term for the let's trap always has a let. With `knows_lets`, so do half of the others.
pub fn generate(aim: Aim, level: Level, seed: Int, knows_lets: Bool = false) -> Problem {
  claim match aim {
    :only(trap) => result.traps == [trap]
    :renaming(trap) => every other: Trap {
      result.traps.has(other) == (other == trap or other is :capture)
    }
    :mixed => result.traps.size >= 2
  }

  claim if aim is :only(:capture) | :renaming(_) {
    not are_equivalent(result.task.careless_result(), result.answer)
  }

  claim if aim == :only(:shadowing) {
    not are_equivalent(result_ignoring_binders(result.task), result.answer)
  }

  claim if aim == :only(:scope) {
    not are_equivalent(result_with_short_scopes(result.task), result.answer)
  }

  // recursion_laws.stet proves that leaving the x in that let's definition gives a wrong answer.
  claim if aim.trap() == some(Trap.recursion) { has_recursion(result.task.body, result.task.name) }
  claim result.task.replacement != :use(result.task.name)

  // That file and misrenaming_laws.stet prove the same of falling into each trap while renaming.
  claim if aim is :renaming(trap) { has_renaming_for(result.task, trap) }
  claim if result.traps.has(:shadowing) { binds(result.task.body, result.task.name) }
  claim result.task.body.has_free(result.task.name)
  claim if not knows_lets and aim.trap() != some(Trap.recursion) {
    not result.task.body.has_let() and not result.task.replacement.has_let()
  }

  claim result.source
    == if aim is :renaming(trap) { Source.for_renaming(trap) } else { Source.generated }

  var rng = random.new(seed)
  names = random_names(edit rng)
  source: Source = if aim is :renaming(trap) { :for_renaming(trap) } else { :generated }
  lets = choose_lets(edit rng, aim, knows_lets)
  loop {
    task = random_task(edit rng, names, aim, level, lets)
    if not task.body.has_free(task.name) { continue }
    if task.body.has_let() == (lets is :absent) { continue }
    if aim is :renaming(trap) and not has_just_this_renaming(task, trap) { continue }
    if are_equivalent(task.find_and_replace_result(), task.result()) { continue }

    problem = Problem(task, source)
    is_on_target = match aim {
      :only(trap) => problem.traps == [trap]
      :renaming(trap) => problem.traps == Trap.all.filter(it => it == trap or it is :capture)
      :mixed => problem.traps.size >= 2
    }

    if is_on_target
        and is_tempting(problem)
        and tells_slips_apart(task)
        and keeps_lets_apart(problem) {
      // Left to chance, a let is mostly a bystander, so some of those terms are passed over.
      if lets is :plain and not has_let_at_fault(problem) and rng.chance(0.6) { continue }

      proof if aim == :only(:shadowing) { habit_laws.ignoring_binders_shows(task) }
      proof if aim == :only(:scope) { habit_laws.short_scopes_show(task) }
      return problem
    }
  }
}

// With only one binder to rename, a mistake in renaming it can't be mixed up with a capture by
// another.
fn has_just_this_renaming(task: Substitution, trap: Trap) -> Bool {
  task.risks_capture() and invites_bad_renaming(task, trap) and working.renamings(task).size == 1
}

// Whether each trap can be fallen into both while linking and while substituting. Every binder has
// to own something, or the arrows could be drawn without thinking.
fn is_tempting(problem: Problem) -> Bool {
  claim if result and problem.traps.has(:shadowing) { binds(problem.task.body, problem.task.name) }

  line = Line.of(problem.task.body)
  owners = owners_in(line)
  var binds_target = false, has_free_lookalike = false
  for index, use in line.uses {
    invariant if binds_target { binds(problem.task.body, problem.task.name) }

    proof binding_laws.arrows_follow_the_tree(line, problem.task.body, index)
    if owners[index] is :free {
      // Linking it to a let that it helps to define would be the let's trap, and not a capture.
      if line.binders.any(binder => binder.name == use.name and not binder.seems_to_own(use)) {
        has_free_lookalike = true
      }
    } else if use.name == problem.task.name {
      binds_target = true
    }
  }

  busy_binders = Set.of(owners.filter(owner => owner is not :free)).size
  busy_binders == line.binders.size
    and line.uses.any(use => use.name != problem.task.name)
    and (binds_target or not problem.traps.has(:shadowing))
    and (has_free_lookalike or not problem.traps.has(:capture))
}

// Whether someone who ends scopes too soon can't be taken for someone who overlooks shadowing.
fn tells_slips_apart(task: Substitution) -> Bool {
  line = Line.of(task.body)
  var has_spared_a_target = false
  for use in line.uses {
    rivals = line.binders.filter(binder => binder.could_own(use))
    owner = rivals.last() else continue
    if not line.uses.any(other => owner.dot < other.at < use.at) {
      if use.name == task.name { has_spared_a_target = true }
      continue
    }

    // She thinks that the owner's scope is over by now. In her answer, that's sure to show as such
    // if she has spared an earlier use.
    if use.name == task.name and not has_spared_a_target { return false }

    // In her arrows, it only shows if the outer binders seem to be over too. One whose body starts
    // with a name does, but one that starts with a parenthesis or a binder may not.
    for outer in rivals[..rivals.size - 1] {
      if line.tokens[outer.dot + 1] is not :use(_) { return false }
    }
  }

  true
}

// Whether taking a let as recursive can only go wrong in a term that has that trap, and only at a
// free use. At a bound one, she could be taken for someone who left it behind in a renaming.
fn keeps_lets_apart(problem: Problem) -> Bool {
  line = Line.of(problem.task.body)
  line.uses
    .filter(use => line.binders.any(binder => binder.seems_to_own(use)))
    .all(use => problem.traps.has(:recursion) and owner_of(line, use) is :free)
}

// Whether a let is the binder that shadows, is cut short or captures.
fn has_let_at_fault(problem: Problem) -> Bool {
  (task, line) = (problem.task, Line.of(problem.task.body))
  for index, binder in line.binders {
    if binder.kind is not :let { continue }

    is_cut = binder.name == task.name and owners_in(line).count(it => it == :binder(index)) > 1
    shadows = line.binders.any(it => it.name == binder.name and it.dot < binder.at < it.end)
    if shadows or (is_cut and problem.traps.has(:scope)) { return true }
  }

  working.renamings(task).any(it => line.binders[it.binder].kind is :let)
}

fn choose_lets(edit rng: Rng, aim: Aim, knows_lets: Bool) -> Lets {
  if aim.trap() == some(Trap.recursion) { return :tempting }
  if knows_lets and rng.chance(0.5) { :plain } else { :absent }
}
