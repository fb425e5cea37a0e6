// What's proved about the shadowing and scope habits: which terms are sure to show them up.
import ./binding { binder_name, binder_of, use_count, use_name }
import ./renaming_laws { Pairs, is_renaming }
import ./shape { are_equivalent }
import ./substitution { Substitution, replace_free }
import ./term { Name, Term }
import ./trap_laws { can_be_cut, has_scope_to_cut }

// She replaces every use of the name, whatever owns it.
pub spec fn result_ignoring_binders(task: Substitution) -> Term {
  misread(task.body, task.name, task.replacement, false, false)
}

// She takes a binder to protect only the first use after its dot, or its `in`.
pub spec fn result_with_short_scopes(task: Substitution) -> Term {
  misread(task.body, task.name, task.replacement, true, false)
}

spec fn misread(
  term: Term,
  name: Name,
  filler: Term,
  heeds_binders: Bool,
  is_spared: Bool,
) -> Term {
  match term {
    :use(used) => if used == name and not is_spared { filler } else { term }
    :lambda(binder, body) => {
      spares_first = is_spared or (heeds_binders and binder == name)
      :lambda(binder, misread(body, name, filler, heeds_binders, spares_first))
    }
    :apply(function, argument) => :apply(
      misread(function, name, filler, heeds_binders, is_spared),
      misread(argument, name, filler, heeds_binders, false),
    )
    :let(binder, definition, body) => :let(
      binder,
      misread(definition, name, filler, heeds_binders, is_spared),
      misread(body, name, filler, heeds_binders, heeds_binders and binder == name),
    )
  }
}

pub spec fn binds(term: Term, name: Name) -> Bool {
  any use in 0..use_count(term) { is_bound(term, use, name) }
}

spec fn is_bound(term: Term, use: Int, name: Name) -> Bool {
  use_name(term, use) == name and binder_of(term, use) is not none
}

pub proof fn ignoring_binders_shows(task: Substitution) {
  require binds(task.body, task.name) and task.replacement != :use(task.name)
  claim not are_equivalent(result_ignoring_binders(task), task.careless_result())

  renaming_laws.equivalence_is_renaming(result_ignoring_binders(task), task.careless_result())
  prove every use in 0..use_count(task.body) {
    if is_bound(task.body, use, task.name) {
      not is_renaming(result_ignoring_binders(task), task.careless_result(), :outside)
    }
  } by {
    bound_use_shows(task.body, task.name, task.replacement, false, false, :outside, 0, use)
  }
}

pub proof fn short_scopes_show(task: Substitution) {
  require has_scope_to_cut(task.body, task.name) and task.replacement != :use(task.name)
  claim not are_equivalent(result_with_short_scopes(task), task.careless_result())

  term = task.body
  renaming_laws.equivalence_is_renaming(result_with_short_scopes(task), task.careless_result())
  prove every later in 0..use_count(term) {
    every earlier in 0..later {
      if binder_of(term, later) is some(binder)
          and binder_of(term, earlier) == some(binder)
          and binder_name(term, binder) == task.name {
        not is_renaming(result_with_short_scopes(task), task.careless_result(), :outside)
      }
    }
  } by {
    binding.owner_is_last_in_reach(term, later, 0)
    bound_use_shows(term, task.name, task.replacement, true, false, :outside, earlier, later)
  }
}

spec fn renames_nothing(pairs: Pairs) -> Bool {
  if pairs is :pair(first, second, outer) {
    first == second and renames_nothing(outer)
  } else {
    true
  }
}

// If she heeds binders at all, it takes an earlier use of the same binder to be sure that this one
// isn't spared. The term itself is what's right in the body of a binder of the name.
proof fn bound_use_shows(
  term: Term,
  name: Name,
  filler: Term,
  heeds_binders: Bool,
  is_spared: Bool,
  pairs: Pairs,
  earlier: Int,
  use: Int,
) {
  require filler != :use(name) and renames_nothing(pairs)
  require 0 <= use < use_count(term) and is_bound(term, use, name)
  require if heeds_binders {
    0 <= earlier < use and binder_of(term, earlier) == binder_of(term, use)
  } else {
    not is_spared
  }

  spec written = misread(term, name, filler, heeds_binders, is_spared)
  claim not is_renaming(written, replace_free(term, name, filler), pairs)
  claim not is_renaming(written, term, pairs)

  match term {
    :use(_) => {}
    :lambda(binder, body) => {
      spares_first = is_spared or (heeds_binders and binder == name)
      inside = Pairs.pair(binder, binder, pairs)
      if binder_of(body, use) is none {
        free_use_shows(body, name, filler, heeds_binders, spares_first, inside, use)
      } else {
        bound_use_shows(body, name, filler, heeds_binders, spares_first, inside, earlier, use)
      }
    }
    :apply(function, _) if use < use_count(function) =>
      bound_use_shows(function, name, filler, heeds_binders, is_spared, pairs, earlier, use)
    :apply(function, argument) => {
      passed = use_count(function)
      bound_use_shows(
        argument,
        name,
        filler,
        heeds_binders,
        false,
        pairs,
        earlier - passed,
        use - passed,
      )
    }
    :let(_, definition, _) if use < use_count(definition) =>
      bound_use_shows(definition, name, filler, heeds_binders, is_spared, pairs, earlier, use)
    :let(binder, definition, body) => {
      spares_first = heeds_binders and binder == name
      inside = Pairs.pair(binder, binder, pairs)
      (first, second) = (earlier - use_count(definition), use - use_count(definition))
      if binder_of(body, second) is none {
        free_use_shows(body, name, filler, heeds_binders, spares_first, inside, second)
      } else {
        bound_use_shows(body, name, filler, heeds_binders, spares_first, inside, first, second)
      }
    }
  }
}

proof fn free_use_shows(
  term: Term,
  name: Name,
  filler: Term,
  heeds_binders: Bool,
  is_spared: Bool,
  pairs: Pairs,
  use: Int,
) {
  require filler != :use(name) and renames_nothing(pairs) and (use > 0 or not is_spared)
  require 0 <= use < use_count(term)
    and use_name(term, use) == name
    and binder_of(term, use) is none
  claim not is_renaming(misread(term, name, filler, heeds_binders, is_spared), term, pairs)

  match term {
    :use(_) => other_names_never_match(filler, name, pairs)
    :lambda(binder, body) => free_use_shows(
      body,
      name,
      filler,
      heeds_binders,
      is_spared,
      :pair(binder, binder, pairs),
      use,
    )
    :apply(function, _) if use < use_count(function) =>
      free_use_shows(function, name, filler, heeds_binders, is_spared, pairs, use)
    :apply(function, argument) =>
      free_use_shows(argument, name, filler, heeds_binders, false, pairs, use - use_count(function))
    :let(_, definition, _) if use < use_count(definition) =>
      free_use_shows(definition, name, filler, heeds_binders, is_spared, pairs, use)
    :let(binder, definition, body) => {
      inside = Pairs.pair(binder, binder, pairs)
      free_use_shows(body, name, filler, heeds_binders, false, inside, use - use_count(definition))
    }
  }
}

proof fn other_names_never_match(term: Term, name: Name, pairs: Pairs) {
  require term != :use(name) and renames_nothing(pairs)
  claim not is_renaming(term, :use(name), pairs)

  if pairs is :pair(_, _, outer) { other_names_never_match(term, name, outer) }
}
