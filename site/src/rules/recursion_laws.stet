// What's proved about taking a let as recursive: it makes an answer wrong, whatever else is in it.
import ./binding { binder_name, binder_of, use_count, use_name }
import ./binding_laws
import ./slip_in_renaming_laws { names_alike, written_use }
import ./renaming_laws { Pairs, is_renaming, uses_match }
import ./shape { are_equivalent }
import ./substitution { Substitution, captured_name, replace_free }
import ./substitution_laws
import ./term { Name, Term }
import ./trap_laws { is_free_namesake, is_target_in, must_be_renamed }

// A free x in the definition of this let x is still there in her answer.
pub spec fn leaves_in_definition(task: Substitution, answer: Term, binder: Int, use: Int) -> Bool {
  is_free_namesake(task.body, binder, use)
    and use_name(task.body, use) == task.name
    and written_use(task.body, answer, use) == some(Term.use(task.name))
}

// She gave this let a new name, and gave that to a free use of the old one in its definition too.
pub spec fn renames_in_definition(term: Term, answer: Term, binder: Int, use: Int) -> Bool {
  is_free_namesake(term, binder, use)
    and names_alike(term, answer, binder, use)
    and written_use(term, answer, use) is some(:use(written))
    and written != use_name(term, use)
}

// The generator never puts x for x, where there'd be nothing to get wrong.
pub proof fn leaving_it_shows(task: Substitution, answer: Term, binder: Int, use: Int) {
  claim if leaves_in_definition(task, answer, binder, use) and task.replacement != :use(task.name) {
    not are_equivalent(answer, task.result())
  }

  free_uses_allow_no_choice(task, answer, use)
}

pub proof fn renaming_it_shows(task: Substitution, answer: Term, binder: Int, use: Int) {
  claim if renames_in_definition(task.body, answer, binder, use) and must_be_renamed(task, binder) {
    not are_equivalent(answer, task.result())
  }

  // A let that has to be renamed isn't a let x, so the use in its definition has to stay as it is.
  prove every target in 0..use_count(task.body) {
    if is_target_in(task, binder, target) { binder_name(task.body, binder) != task.name }
  } by {
    binding.owner_is_last_in_reach(task.body, target, binder)
  }

  free_uses_allow_no_choice(task, answer, use)
}

// If a right answer has a name in the place of a free use, it's the use's own or the replacement.
proof fn free_uses_allow_no_choice(task: Substitution, answer: Term, use: Int) {
  spec name = use_name(task.body, use)
  claim if are_equivalent(answer, task.result())
      and binder_of(task.body, use) is none
      and written_use(task.body, answer, use) is some(:use(written)) {
    if name == task.name {
      task.replacement is :use(put) and put == written
    } else {
      written == name
    }
  }

  // Renaming the term's binders apart leaves each free use as it was.
  apart = task.renamed_body()
  substitution_laws.renaming_apart_works(task.body, task.name, task.replacement)
  renaming_laws.equivalence_is_renaming(apart, task.body)
  binding_laws.shapes_follow_the_tree(apart, use)
  binding_laws.shapes_follow_the_tree(task.body, use)
  slip_in_renaming_laws.renaming_moves_nothing(apart, task.body, :outside, answer, 0, use)

  // And a right answer is a renaming of that term, with its targets replaced and nothing captured.
  renaming_laws.equivalence_is_renaming(answer, task.result())
  slip_in_renaming_laws.free_use_matches(apart, task.name, task.replacement, answer, :outside, use)
  target_matches(apart, task.name, task.replacement, answer, :outside, use)
}

proof fn target_matches(
  term: Term,
  name: Name,
  filler: Term,
  answer: Term,
  pairs: Pairs,
  use: Int,
) {
  spec is_target = use_name(term, use) == name and binder_of(term, use) is none
  claim if is_target { term.has_free(name) }
  claim if is_target
      and captured_name(term, name, filler) is none
      and is_renaming(answer, replace_free(term, name, filler), pairs)
      and written_use(term, answer, use) is some(:use(written)) {
    filler is :use(put) and uses_match(written, put, pairs)
  }

  match term {
    :use(_) => {}
    :lambda(was, body) => {
      (now, written) = if answer is :lambda(a, b) { (a, b) } else { (was, answer) }
      target_matches(body, name, filler, written, :pair(now, was, pairs), use)
    }
    :apply(function, argument) => {
      (left, right) = if answer is :apply(a, b) { (a, b) } else { (answer, answer) }
      target_matches(function, name, filler, left, pairs, use)
      target_matches(argument, name, filler, right, pairs, use - use_count(function))
    }
    :let(was, definition, body) => {
      (now, left, right) = if answer is :let(a, b, c) { (a, b, c) } else { (was, answer, answer) }
      target_matches(definition, name, filler, left, pairs, use)
      target_matches(body, name, filler, right, :pair(now, was, pairs), use - use_count(definition))
    }
  }
}
