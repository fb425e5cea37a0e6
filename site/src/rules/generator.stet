// Makes up problems. It grows terms at random until one has just the collision that's wanted.
import random { Rng }
import ./binding_laws
import ./habit_laws { binds, result_ignoring_binders, result_with_short_scopes }
import ./line { Line }
import ./owner { owner_of, owners_in }
import ./problem { Problem, Source, invites_bad_renaming }
import ./shape { are_equivalent }
import ./substitution { Substitution }
import ./term { Name, Term }
import ./trap { Trap }
import ./trap_laws { has_recursion, has_renaming_for }
import ./working

// A term for a slip in a renaming has that slip's trap, and a capture to make her rename.
pub type Aim = only(Trap) | renaming(Trap) | mixed

pub fn Aim.trap(self) -> Trap? {
  if self is :only(trap) | :renaming(trap) { trap } else { none }
}

pub table Level | fewest_binders: Int | fewest_uses: Int {
  small         | 1                   | 3
  medium        | 2                   | 4
  large         | 3                   | 5
}

// With only three names to a term, they're bound to collide. The first is the one that's replaced.
const alphabets: List<List<Name>> = [
  ["x", "y", "z"],
  ["x", "y", "f"],
  ["y", "x", "z"],
  ["a", "b", "c"],
  ["f", "g", "x"],
  ["n", "s", "z"],
]

// A term for the let's trap always has a let. With `knows_lets`, so do half of the others.
pub fn generate(aim: Aim, level: Level, seed: Int, knows_lets: Bool = false) -> Problem {
  claim match aim {
    :only(trap) => result.traps == [trap]
    :renaming(trap) => every other: Trap {
      result.traps.has(other) == (other == trap or other is :capture)
    }
    :mixed => result.traps.size >= 2
  }

  claim if aim is :only(:capture) | :renaming(_) {
    not are_equivalent(result.task.careless_result(), result.answer)
  }

  claim if aim == :only(:shadowing) {
    not are_equivalent(result_ignoring_binders(result.task), result.answer)
  }

  claim if aim == :only(:scope) {
    not are_equivalent(result_with_short_scopes(result.task), result.answer)
  }

  // recursion_laws.stet proves that leaving the x in that let's definition gives a wrong answer.
  claim if aim.trap() == some(Trap.recursion) { has_recursion(result.task.body, result.task.name) }
  claim result.task.replacement != :use(result.task.name)

  // That file and misrenaming_laws.stet prove the same of falling into each trap while renaming.
  claim if aim is :renaming(trap) { has_renaming_for(result.task, trap) }
  claim if result.traps.has(:shadowing) { binds(result.task.body, result.task.name) }
  claim result.task.body.has_free(result.task.name)
  claim if not knows_lets and aim.trap() != some(Trap.recursion) {
    not result.task.body.has_let() and not result.task.replacement.has_let()
  }

  claim result.source
    == if aim is :renaming(trap) { Source.for_renaming(trap) } else { Source.generated }

  var rng = random.new(seed)
  names = alphabets[rng.below(alphabets.size)]
  source: Source = if aim is :renaming(trap) { :for_renaming(trap) } else { :generated }
  lets = choose_lets(edit rng, aim, knows_lets)
  loop {
    task = random_task(edit rng, names, aim, level, lets)
    if not task.body.has_free(task.name) { continue }
    if task.body.has_let() == (lets is :absent) { continue }
    if aim is :renaming(trap) and not has_just_this_renaming(task, trap) { continue }
    if are_equivalent(task.find_and_replace_result(), task.result()) { continue }

    problem = Problem(task, source)
    is_on_target = match aim {
      :only(trap) => problem.traps == [trap]
      :renaming(trap) => problem.traps == Trap.all.filter(it => it == trap or it is :capture)
      :mixed => problem.traps.size >= 2
    }

    if is_on_target
        and is_tempting(problem)
        and tells_slips_apart(task)
        and keeps_lets_apart(problem) {
      // Left to chance, a let is mostly a bystander, so some of those terms are passed over.
      if lets is :plain and not has_let_at_fault(problem) and rng.chance(0.6) { continue }

      proof if aim == :only(:shadowing) { habit_laws.ignoring_binders_shows(task) }
      proof if aim == :only(:scope) { habit_laws.short_scopes_show(task) }
      return problem
    }
  }
}

// With only one binder to rename, a mistake in renaming it can't be mixed up with a capture by
// another.
fn has_just_this_renaming(task: Substitution, trap: Trap) -> Bool {
  task.risks_capture() and invites_bad_renaming(task, trap) and working.renamings(task).size == 1
}

// Whether each trap can be fallen into both while linking and while substituting. Every binder has
// to own something, or the arrows could be drawn without thinking.
fn is_tempting(problem: Problem) -> Bool {
  claim if result and problem.traps.has(:shadowing) { binds(problem.task.body, problem.task.name) }

  line = Line.of(problem.task.body)
  owners = owners_in(line)
  var binds_target = false, has_free_lookalike = false
  for index, use in line.uses {
    invariant if binds_target { binds(problem.task.body, problem.task.name) }

    proof binding_laws.arrows_follow_the_tree(line, problem.task.body, index)
    if owners[index] is :free {
      // Linking it to a let that it helps to define would be the let's trap, and not a capture.
      if line.binders.any(binder => binder.name == use.name and not binder.seems_to_own(use)) {
        has_free_lookalike = true
      }
    } else if use.name == problem.task.name {
      binds_target = true
    }
  }

  busy_binders = Set.of(owners.filter(owner => owner is not :free)).size
  busy_binders == line.binders.size
    and line.uses.any(use => use.name != problem.task.name)
    and (binds_target or not problem.traps.has(:shadowing))
    and (has_free_lookalike or not problem.traps.has(:capture))
}

// Whether someone who ends scopes too soon can't be taken for someone who overlooks shadowing.
fn tells_slips_apart(task: Substitution) -> Bool {
  line = Line.of(task.body)
  var has_spared_a_target = false
  for use in line.uses {
    rivals = line.binders.filter(binder => binder.could_own(use))
    owner = rivals.last() else continue
    if not line.uses.any(other => owner.dot < other.at < use.at) {
      if use.name == task.name { has_spared_a_target = true }
      continue
    }

    // She thinks that the owner's scope is over by now. In her answer, that's sure to show as such
    // if she has spared an earlier use.
    if use.name == task.name and not has_spared_a_target { return false }

    // In her arrows, it only shows if the outer binders seem to be over too. One whose body starts
    // with a name does, but one that starts with a parenthesis or a binder may not.
    for outer in rivals[..rivals.size - 1] {
      if line.tokens[outer.dot + 1] is not :use(_) { return false }
    }
  }

  true
}

// Whether taking a let as recursive can only go wrong in a term that has that trap, and only at a
// free use. At a bound one, she could be taken for someone who left it behind in a renaming.
fn keeps_lets_apart(problem: Problem) -> Bool {
  line = Line.of(problem.task.body)
  line.uses
    .filter(use => line.binders.any(binder => binder.seems_to_own(use)))
    .all(use => problem.traps.has(:recursion) and owner_of(line, use) is :free)
}

// Whether a let is the binder that shadows, is cut short or captures.
fn has_let_at_fault(problem: Problem) -> Bool {
  (task, line) = (problem.task, Line.of(problem.task.body))
  for index, binder in line.binders {
    if binder.kind is not :let { continue }

    is_cut = binder.name == task.name and owners_in(line).count(it => it == :binder(index)) > 1
    shadows = line.binders.any(it => it.name == binder.name and it.dot < binder.at < it.end)
    if shadows or (is_cut and problem.traps.has(:scope)) { return true }
  }

  working.renamings(task).any(it => line.binders[it.binder].kind is :let)
}

// A tempting let is likely to have its own name in its definition, which is what makes its trap.
type Lets = absent | plain | tempting

fn choose_lets(edit rng: Rng, aim: Aim, knows_lets: Bool) -> Lets {
  if aim.trap() == some(Trap.recursion) { return :tempting }
  if knows_lets and rng.chance(0.5) { :plain } else { :absent }
}

fn random_task(edit rng: Rng, names: [Name], aim: Aim, level: Level, lets: Lets) -> Substitution {
  // The binder that's to be renamed needs room beside the trap's ordinary form. So does a plain
  // let's definition, and without it the search would be slow.
  extra = if aim is :renaming(_) { 1 } else { 0 }
  binders = level.fewest_binders + extra + rng.below(2)
  uses = level.fewest_uses + extra + if lets is :plain { 1 } else { rng.below(2) }
  (name, replacement) = (names[0], random_replacement(edit rng, names, level))

  // A capture defeats find-and-replace, and so does a longer replacement. Other terms seldom do by
  // chance, so they get the replacement as a decoy. To keep small terms varied, it's an extra use.
  needs_decoy = aim is :only(:shadowing | :scope | :recursion) and replacement is :use(_)
  others = if needs_decoy and level is not :small { uses - 1 } else { uses }
  term = random_term(edit rng, names, [], binders, others, lets)
  body = if needs_decoy { with_decoy(edit rng, term, name, replacement) else term } else { term }
  Substitution { body, name, replacement }
}

// Adds the decoy to the body of the first binder of this name, if there is one. Changing that
// binder to the decoy's name then captures the decoy.
fn with_decoy(edit rng: Rng, term: Term, name: Name, decoy: Term) -> Term? {
  match term {
    :use(_) => none
    :lambda(binder, body) if binder == name => Term.lambda(binder, mix_in(edit rng, body, decoy))
    :let(binder, definition, body) if binder == name =>
      Term.let(binder, copy definition, mix_in(edit rng, body, decoy))
    :lambda(binder, body) => Term.lambda(binder, try with_decoy(edit rng, body, name, decoy))
    :apply(function, argument) => match with_decoy(edit rng, function, name, decoy) {
      some(changed) => Term.apply(changed, copy argument)
      none => Term.apply(copy function, try with_decoy(edit rng, argument, name, decoy))
    }
    :let(binder, definition, body) => match with_decoy(edit rng, definition, name, decoy) {
      some(changed) => Term.let(binder, changed, copy body)
      none => Term.let(binder, copy definition, try with_decoy(edit rng, body, name, decoy))
    }
  }
}

// Applies some part of the term to the item, or the item to it.
fn mix_in(edit rng: Rng, term: Term, item: Term) -> Term {
  match term {
    :lambda(binder, body) if rng.chance(0.5) => :lambda(binder, mix_in(edit rng, body, item))
    :apply(function, argument) if rng.chance(0.3) =>
      :apply(mix_in(edit rng, function, item), copy argument)
    :apply(function, argument) if rng.chance(0.3) =>
      :apply(copy function, mix_in(edit rng, argument, item))
    else => if rng.chance(0.6) {
      :apply(copy term, copy item)
    } else {
      :apply(copy item, copy term)
    }
  }
}

fn random_term(
  edit rng: Rng,
  names: [Name],
  scope: [Name],
  binders: Int,
  uses: Int,
  lets: Lets,
) -> Term {
  if binders > 0 and (uses == 1 or rng.chance(0.5)) {
    name = pick(edit rng, names)
    inside = scope + [name]

    // A binder that shadows seldom has a use to spare for a definition, so it gets better odds.
    odds = if lets is :tempting or scope.has(name) { 0.95 } else { 0.5 }
    if lets is :absent or uses == 1 or not rng.chance(odds) {
      return :lambda(name, random_term(edit rng, names, inside, binders - 1, uses, lets))
    }

    (left_binders, left_uses) = (rng.between(0, binders - 1), rng.between(1, uses - 1))
    (right_binders, right_uses) = (binders - 1 - left_binders, uses - left_uses)
    likely = if lets is :tempting { inside[..] } else { scope }
    definition = random_term(edit rng, names, likely, left_binders, left_uses, lets)
    body = random_term(edit rng, names, inside, right_binders, right_uses, lets)
    return :let(name, definition, body)
  }

  if uses == 1 {
    is_bound = not scope.is_empty() and rng.chance(0.5)
    return :use(if is_bound { pick(edit rng, scope) } else { pick(edit rng, names) })
  }

  (left_binders, left_uses) = (rng.between(0, binders), rng.between(1, uses - 1))
  function = random_term(edit rng, names, scope, left_binders, left_uses, lets)
  (right_binders, right_uses) = (binders - left_binders, uses - left_uses)
  :apply(function, random_term(edit rng, names, scope, right_binders, right_uses, lets))
}

fn random_replacement(edit rng: Rng, names: [Name], level: Level) -> Term {
  (first, second) = if rng.chance(0.5) { (names[1], names[2]) } else { (names[2], names[1]) }
  match rng.below(Int(level) + 2) {
    0 | 1 => :use(first)
    2 => :apply(:use(first), :use(second))
    else => :lambda(second, :apply(:use(second), :use(first)))
  }
}

fn pick(edit rng: Rng, names: [Name]) -> Name { names[rng.below(names.size)] }
