// Grows substitutions at random. Most are no good for a drill, and judging.stet weeds those out.
import random { Rng }
import ./aim { Aim, Level }
import ./substitution { Substitution }
import ./term { Name, Term }

// With only three names to a term, they're bound to collide. The first is the one that's replaced.
const alphabets: List<List<Name>> = [
  ["x", "y", "z"],
  ["x", "y", "f"],
  ["y", "x", "z"],
  ["a", "b", "c"],
  ["f", "g", "x"],
  ["n", "s", "z"],
]

pub fn random_names(edit rng: Rng) -> List<Name> { alphabets[rng.below(alphabets.size)] }

// A tempting let is likely to have its own name in its definition, which is what makes its trap.
pub type Lets = absent | plain | tempting

pub fn random_task(
  edit rng: Rng,
  names: [Name],
  aim: Aim,
  level: Level,
  lets: Lets,
) -> Substitution {
  (binders, uses) = random_size(edit rng, aim, level, lets)
  (name, replacement) = (names[0], random_replacement(edit rng, names, level))
  decoy = decoy_for(aim, replacement, level)
  var body = random_term(edit rng, names, [], binders, uses - decoy.uses_replaced, lets)
  if decoy is not :unneeded and with_decoy(edit rng, body, name, replacement) is some(changed) {
    body = changed
  }

  Substitution { body, name, replacement }
}

// The binder that's to be renamed needs room beside the trap's ordinary form.
table fewest_binders_and_uses(aim: Aim, level: Level) -> (Int, Int) {
  :renaming(_) | :small  => (2, 4)
  :renaming(_) | :medium => (3, 5)
  :renaming(_) | :large  => (4, 6)
  _            | :small  => (1, 3)
  _            | :medium => (2, 4)
  _            | :large  => (3, 5)
}

// A term may have one more binder than the fewest, and one more use. A plain let's definition
// always needs that use, and without it the search would be slow.
fn random_size(edit rng: Rng, aim: Aim, level: Level, lets: Lets) -> (Int, Int) {
  (binders, uses) = fewest_binders_and_uses(aim, level)
  (binders + rng.below(2), uses + if lets is :plain { 1 } else { rng.below(2) })
}

// These are like y, y z and λz. z y.
type Form = name | application | function

// Each entry is as likely as the others, so a name is twice as likely as any other form.
table replacement_forms(level: Level) -> [Form] {
  :small  => [:name, :name]
  :medium => [:name, :name, :application]
  :large  => [:name, :name, :application, :function]
}

fn random_replacement(edit rng: Rng, names: [Name], level: Level) -> Term {
  (first, second) = if rng.chance(0.5) { (names[1], names[2]) } else { (names[2], names[1]) }
  forms = replacement_forms(level)
  match forms[rng.below(forms.size)] {
    :name => :use(first)
    :application => :apply(:use(first), :use(second))
    :function => :lambda(second, :apply(:use(second), :use(first)))
  }
}

// A decoy is a use of the replacement's name, put where find-and-replace would capture it.
table Decoy | uses_replaced: Int {
  unneeded  | 0
  added     | 0
  swapped   | 1
}

// A capture defeats find-and-replace, and so does a longer replacement. Other terms seldom do by
// chance, so they get a decoy. A small term has no use to spare for it, if it's to stay varied.
table decoy_for(aim: Aim, replacement: Term, level: Level) -> Decoy {
  :only(:capture) or :renaming(_) or :mixed | _       | _      => :unneeded
  _                                         | :use(_) | :small => :added
  _                                         | :use(_) | _      => :swapped
  _                                         | _       | _      => :unneeded
}

// Adds the decoy to the body of the first binder of this name, if there is one. Changing that
// binder to the decoy's name then captures the decoy.
fn with_decoy(edit rng: Rng, term: Term, name: Name, decoy: Term) -> Term? {
  match term {
    :use(_) => none
    :lambda(binder, body) if binder == name => Term.lambda(binder, mix_in(edit rng, body, decoy))
    :let(binder, definition, body) if binder == name =>
      Term.let(binder, copy definition, mix_in(edit rng, body, decoy))
    :lambda(binder, body) => Term.lambda(binder, try with_decoy(edit rng, body, name, decoy))
    :apply(function, argument) => match with_decoy(edit rng, function, name, decoy) {
      some(changed) => Term.apply(changed, copy argument)
      none => Term.apply(copy function, try with_decoy(edit rng, argument, name, decoy))
    }
    :let(binder, definition, body) => match with_decoy(edit rng, definition, name, decoy) {
      some(changed) => Term.let(binder, changed, copy body)
      none => Term.let(binder, copy definition, try with_decoy(edit rng, body, name, decoy))
    }
  }
}

// Applies some part of the term to the item, or the item to it.
fn mix_in(edit rng: Rng, term: Term, item: Term) -> Term {
  match term {
    :lambda(binder, body) if rng.chance(0.5) => :lambda(binder, mix_in(edit rng, body, item))
    :apply(function, argument) if rng.chance(0.3) =>
      :apply(mix_in(edit rng, function, item), copy argument)
    :apply(function, argument) if rng.chance(0.3) =>
      :apply(copy function, mix_in(edit rng, argument, item))
    else => if rng.chance(0.6) {
      :apply(copy term, copy item)
    } else {
      :apply(copy item, copy term)
    }
  }
}

fn random_term(
  edit rng: Rng,
  names: [Name],
  scope: [Name],
  binders: Int,
  uses: Int,
  lets: Lets,
) -> Term {
  if binders > 0 and (uses == 1 or rng.chance(0.5)) {
    name = pick(edit rng, names)
    inside = scope + [name]

    // A binder that shadows seldom has a use to spare for a definition, so it gets better odds.
    odds = if lets is :tempting or scope.has(name) { 0.95 } else { 0.5 }
    if lets is :absent or uses == 1 or not rng.chance(odds) {
      return :lambda(name, random_term(edit rng, names, inside, binders - 1, uses, lets))
    }

    (left_binders, left_uses) = (rng.between(0, binders - 1), rng.between(1, uses - 1))
    (right_binders, right_uses) = (binders - 1 - left_binders, uses - left_uses)
    likely = if lets is :tempting { inside[..] } else { scope }
    definition = random_term(edit rng, names, likely, left_binders, left_uses, lets)
    body = random_term(edit rng, names, inside, right_binders, right_uses, lets)
    return :let(name, definition, body)
  }

  if uses == 1 {
    is_bound = not scope.is_empty() and rng.chance(0.5)
    return :use(if is_bound { pick(edit rng, scope) } else { pick(edit rng, names) })
  }

  (left_binders, left_uses) = (rng.between(0, binders), rng.between(1, uses - 1))
  function = random_term(edit rng, names, scope, left_binders, left_uses, lets)
  (right_binders, right_uses) = (binders - left_binders, uses - left_uses)
  :apply(function, random_term(edit rng, names, scope, right_binders, right_uses, lets))
}

fn pick(edit rng: Rng, names: [Name]) -> Name { names[rng.below(names.size)] }
