// What's proved about a slip in a renaming: it makes an answer wrong, whatever else is in it.
import ./binding { binder_count, binder_of, use_count, use_name }
import ./renaming_laws { Pairs, is_renaming, uses_match }
import ./shape { are_equivalent }
import ./substitution { Substitution, replace_free }
import ./term { Name, Term }
import ./substitution_laws
import ./binding_laws

// What an answer has in the place of one of the term's uses. This is none if it's built otherwise.
pub spec fn written_use(term: Term, answer: Term, use: Int) -> Term? {
  match (term, answer) {
    (:use(_), _) => answer
    (:lambda(_, body), :lambda(_, written)) => written_use(body, written, use)
    (:apply(function, _), :apply(written, _)) if use < use_count(function) =>
      written_use(function, written, use)
    (:apply(function, argument), :apply(_, written)) =>
      written_use(argument, written, use - use_count(function))
    (:let(_, definition, _), :let(_, written, _)) if use < use_count(definition) =>
      written_use(definition, written, use)
    (:let(_, definition, body), :let(_, _, written)) =>
      written_use(body, written, use - use_count(definition))
    else => none
  }
}

// What it calls one of the term's binders.
spec fn written_binder(term: Term, answer: Term, binder: Int) -> Name? {
  match (term, answer) {
    (:lambda(_, _), :lambda(name, _)) if binder == 0 => name
    (:lambda(_, body), :lambda(_, written)) => written_binder(body, written, binder - 1)
    (:apply(function, _), :apply(written, _)) if binder < binder_count(function) =>
      written_binder(function, written, binder)
    (:apply(function, argument), :apply(_, written)) =>
      written_binder(argument, written, binder - binder_count(function))
    (:let(_, _, _), :let(name, _, _)) if binder == 0 => name
    (:let(_, definition, _), :let(_, written, _)) if binder <= binder_count(definition) =>
      written_binder(definition, written, binder - 1)
    (:let(_, definition, body), :let(_, _, written)) =>
      written_binder(body, written, binder - 1 - binder_count(definition))
    else => none
  }
}

// Whether the answer gives a use the name that it gives the binder.
pub spec fn names_alike(term: Term, answer: Term, binder: Int, use: Int) -> Bool {
  written_use(term, answer, use) is some(:use(name))
    and written_binder(term, answer, binder) == some(name)
}

// She gave the binder a new name, and a use that it owns still has the old one.
pub spec fn leaves_behind(term: Term, answer: Term, binder: Int, use: Int) -> Bool {
  binder_of(term, use) == some(binder)
    and written_binder(term, answer, binder) is some(new_name)
    and new_name != use_name(term, use)
    and written_use(term, answer, use) is some(:use(written))
    and written == use_name(term, use)
}

// She gave a use the name that she gave this binder, though she calls its owner something else.
pub spec fn renames_past(term: Term, answer: Term, binder: Int, use: Int) -> Bool {
  binder_of(term, use) is some(inner)
    and names_alike(term, answer, binder, use)
    and written_binder(term, answer, inner) != written_binder(term, answer, binder)
}

pub proof fn slips_in_renaming_show(task: Substitution, answer: Term, binder: Int, use: Int) {
  claim if leaves_behind(task.body, answer, binder, use)
      or renames_past(task.body, answer, binder, use) {
    not are_equivalent(answer, task.result())
  }

  // Renaming the term's binders apart leaves each use with the same owner.
  apart = task.renamed_body()
  substitution_laws.renaming_apart_works(task.body, task.name, task.replacement)
  renaming_laws.equivalence_is_renaming(apart, task.body)
  binding_laws.shapes_follow_the_tree(apart, use)
  binding_laws.shapes_follow_the_tree(task.body, use)

  // And a right answer calls each bound use of that term whatever it calls the owner.
  renaming_laws.equivalence_is_renaming(answer, task.result())
  if are_equivalent(answer, task.result()) and binder_of(task.body, use) is some(owner) {
    renaming_moves_nothing(apart, task.body, :outside, answer, owner, use)
    bound_use_follows_its_binder(apart, task.name, task.replacement, answer, :outside, use)
  }
}

pub proof fn renaming_moves_nothing(
  first: Term,
  second: Term,
  pairs: Pairs,
  answer: Term,
  binder: Int,
  use: Int,
) {
  require is_renaming(first, second, pairs)
  claim use_count(first) == use_count(second) and binder_count(first) == binder_count(second)
  claim written_use(first, answer, use) == written_use(second, answer, use)
  claim written_binder(first, answer, binder) == written_binder(second, answer, binder)

  match (first, second) {
    (:lambda(a, left), :lambda(b, right)) => {
      written = if answer is :lambda(_, body) { body } else { answer }
      renaming_moves_nothing(left, right, :pair(a, b, pairs), written, binder - 1, use)
    }
    (:apply(f, a), :apply(g, b)) => {
      (left, right) = if answer is :apply(function, argument) {
        (function, argument)
      } else {
        (answer, answer)
      }

      renaming_moves_nothing(f, g, pairs, left, binder, use)
      renaming_moves_nothing(a, b, pairs, right, binder - binder_count(f), use - use_count(f))
    }
    (:let(a, m, left), :let(b, n, right)) => {
      (definition, body) = if answer is :let(_, x, y) { (x, y) } else { (answer, answer) }
      renaming_moves_nothing(m, n, pairs, definition, binder - 1, use)
      (later_binder, later_use) = (binder - 1 - binder_count(m), use - use_count(m))
      renaming_moves_nothing(left, right, :pair(a, b, pairs), body, later_binder, later_use)
    }
    else => {}
  }
}

// The term itself is what's right inside a binder of the name.
spec fn is_right(term: Term, name: Name, filler: Term, answer: Term, pairs: Pairs) -> Bool {
  is_renaming(answer, replace_free(term, name, filler), pairs) or is_renaming(answer, term, pairs)
}

proof fn bound_use_follows_its_binder(
  term: Term,
  name: Name,
  filler: Term,
  answer: Term,
  pairs: Pairs,
  use: Int,
) {
  require is_right(term, name, filler, answer, pairs)
  claim if binder_of(term, use) is some(owner) { names_alike(term, answer, owner, use) }

  match (term, answer) {
    (:lambda(was, body), :lambda(now, written)) => {
      inside = Pairs.pair(now, was, pairs)
      bound_use_follows_its_binder(body, name, filler, written, inside, use)
      free_use_matches(body, name, filler, written, inside, use)
    }
    (:apply(function, argument), :apply(left, right)) => {
      bound_use_follows_its_binder(function, name, filler, left, pairs, use)
      bound_use_follows_its_binder(argument, name, filler, right, pairs, use - use_count(function))
    }
    (:let(was, definition, body), :let(now, left, right)) => {
      (inside, later) = (Pairs.pair(now, was, pairs), use - use_count(definition))
      bound_use_follows_its_binder(definition, name, filler, left, pairs, use)
      bound_use_follows_its_binder(body, name, filler, right, inside, later)
      free_use_matches(body, name, filler, right, inside, later)
    }
    else => {}
  }
}

pub proof fn free_use_matches(
  term: Term,
  name: Name,
  filler: Term,
  answer: Term,
  pairs: Pairs,
  use: Int,
) {
  spec is_kept = is_renaming(answer, term, pairs)
    or (use_name(term, use) != name
      and is_renaming(answer, replace_free(term, name, filler), pairs))
  claim if is_kept and binder_of(term, use) is none {
    written_use(term, answer, use) is some(:use(written))
      and uses_match(written, use_name(term, use), pairs)
  }

  match (term, answer) {
    (:lambda(was, body), :lambda(now, written)) =>
      free_use_matches(body, name, filler, written, :pair(now, was, pairs), use)
    (:apply(function, argument), :apply(left, right)) => {
      free_use_matches(function, name, filler, left, pairs, use)
      free_use_matches(argument, name, filler, right, pairs, use - use_count(function))
    }
    (:let(was, definition, body), :let(now, left, right)) => {
      (inside, later) = (Pairs.pair(now, was, pairs), use - use_count(definition))
      free_use_matches(definition, name, filler, left, pairs, use)
      free_use_matches(body, name, filler, right, inside, later)
    }
    else => {}
  }
}
