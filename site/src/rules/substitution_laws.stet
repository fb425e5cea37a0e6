// What's proved about substitution. The laws come first, and then the lemmas that they use.
import ./diagnosis { diagnose }
import ./renaming_laws { is_renaming }
import ./shape { Depth, Shape, are_equivalent, has_free, shape_of }
import ./substitution { Substitution, captured_name, fresh_name, rename_apart, replace_free }
import ./term { Name, Term }

// What substitution means. A shape's binders have no names, so nothing here can be captured.
spec fn plug(shape: Shape, name: Name, replacement: Shape) -> Shape {
  match shape {
    :free(used) => if used == name { replacement } else { shape }
    :bound(_) => shape
    :lambda(body) => :lambda(plug(body, name, replacement))
    :apply(function, argument) =>
      :apply(plug(function, name, replacement), plug(argument, name, replacement))
    :let(definition, body) =>
      :let(plug(definition, name, replacement), plug(body, name, replacement))
  }
}

spec fn meaning(term: Term, name: Name, replacement: Term) -> Shape {
  plug(shape_of(term), name, shape_of(replacement))
}

// The answer that the page holds to be right is right.
pub proof fn result_is_right(task: Substitution) {
  claim shape_of(task.result()) == meaning(task.body, task.name, task.replacement)

  renaming_apart_works(task.body, task.name, task.replacement)
  replacing_is_right_without_capture(task.renamed_body(), task.name, task.replacement)
}

// An answer is accepted exactly when its shape is right, so its bound names make no difference.
pub proof fn marking_is_fair(task: Substitution, answer: Term) {
  claim diagnose(task, answer).is_empty()
    == (shape_of(answer) == meaning(task.body, task.name, task.replacement))

  result_is_right(task)
}

// Every consistent renaming of an accepted answer is accepted, and nothing else is.
pub proof fn just_renamings_are_equally_right(task: Substitution, accepted: Term, other: Term) {
  claim diagnose(task, task.result()).is_empty()
  claim if diagnose(task, accepted).is_empty() {
    diagnose(task, other).is_empty() == is_renaming(other, accepted, :outside)
  }

  renaming_laws.equivalence_is_renaming(other, accepted)
}

// Careless substitution goes wrong on all the terms that risk a capture, and on no others.
pub proof fn carelessness_shows(task: Substitution) {
  claim task.risks_capture() == not are_equivalent(task.careless_result(), task.result())

  result_is_right(task)
  if captured_name(task.body, task.name, task.replacement) is some(captured) {
    capture_loses_a_use(task.body, task.name, task.replacement, captured)
  } else {
    replacing_is_right_without_capture(task.body, task.name, task.replacement)
  }
}

// Renaming a binder and its uses gives an equivalent term, unless the new name clashes.
pub proof fn renaming_is_harmless(binder: Name, body: Term, new_name: Name) {
  require not body.has_free(new_name) and captured_name(body, binder, :use(new_name)) is none
  claim are_equivalent(
    :lambda(binder, body),
    :lambda(new_name, replace_free(body, binder, :use(new_name))),
  )

  replacing_is_right_without_capture(body, binder, :use(new_name))
  shape.shape_keeps_free_names(body, new_name)
  binding_forgets_the_name(shape_of(body), binder, new_name, :nearest)
}

proof fn replacing_is_right_without_capture(term: Term, name: Name, replacement: Term) {
  require captured_name(term, name, replacement) is none
  claim shape_of(replace_free(term, name, replacement)) == meaning(term, name, replacement)

  match term {
    :use(_) => {}
    :lambda(binder, _) if binder == name => {
      shape.shape_keeps_free_names(term, name)
      plugging_nothing(shape_of(term), name, shape_of(replacement))
    }
    :lambda(binder, body) => {
      replacing_is_right_without_capture(body, name, replacement)
      plugging_passes_a_binder(shape_of(body), name, shape_of(replacement), binder, :nearest)
    }
    :apply(function, argument) => {
      replacing_is_right_without_capture(function, name, replacement)
      replacing_is_right_without_capture(argument, name, replacement)
    }
    :let(binder, definition, body) => {
      replacing_is_right_without_capture(definition, name, replacement)
      if binder == name {
        shape.binding_takes_one_name(shape_of(body), binder, :nearest, name)

        // So the body has no free use left to replace.
        plugging_nothing(shape_of(body).bind(binder, :nearest), name, shape_of(replacement))
      } else {
        replacing_is_right_without_capture(body, name, replacement)
        plugging_passes_a_binder(shape_of(body), name, shape_of(replacement), binder, :nearest)
      }
    }
  }
}

pub proof fn renaming_apart_works(term: Term, name: Name, replacement: Term) {
  claim are_equivalent(rename_apart(term, name, replacement), term)
  claim captured_name(rename_apart(term, name, replacement), name, replacement) is none

  match term {
    :use(_) => {}
    :lambda(binder, _) if binder == name => {}
    :lambda(binder, body) => {
      renaming_apart_works(body, name, replacement)
      safe_body = rename_apart(body, name, replacement)
      shape.equivalent_terms_share_free_names(safe_body, body, name)
      if replacement.has_free(binder) and body.has_free(name) {
        fresh = fresh_name(binder, safe_body, replacement)
        a_new_name_is_never_captured(safe_body, binder, fresh)
        renaming_is_harmless(binder, safe_body, fresh)
        renaming_adds_no_capture(safe_body, binder, fresh, name, replacement)
      }
    }
    :apply(function, argument) => {
      renaming_apart_works(function, name, replacement)
      renaming_apart_works(argument, name, replacement)
    }
    :let(binder, definition, body) => {
      renaming_apart_works(definition, name, replacement)
      renaming_apart_works(body, name, replacement)
      safe_definition = rename_apart(definition, name, replacement)
      safe_body = rename_apart(body, name, replacement)
      shape.equivalent_terms_share_free_names(safe_body, body, name)
      if binder != name and replacement.has_free(binder) and body.has_free(name) {
        fresh = fresh_name(binder, :let(binder, safe_definition, safe_body), replacement)
        renaming_is_harmless(binder, safe_body, fresh)
        renaming_adds_no_capture(safe_body, binder, fresh, name, replacement)
      }
    }
  }
}

proof fn a_new_name_is_never_captured(term: Term, binder: Name, fresh: Name) {
  require not term.mentions(fresh)
  claim captured_name(term, binder, :use(fresh)) is none

  match term {
    :use(_) => {}
    :lambda(_, body) => a_new_name_is_never_captured(body, binder, fresh)
    :apply(function, argument) => {
      a_new_name_is_never_captured(function, binder, fresh)
      a_new_name_is_never_captured(argument, binder, fresh)
    }
    :let(_, definition, body) => {
      a_new_name_is_never_captured(definition, binder, fresh)
      a_new_name_is_never_captured(body, binder, fresh)
    }
  }
}

proof fn renaming_adds_no_capture(term: Term, from: Name, to: Name, name: Name, replacement: Term) {
  require from != name and to != name

  spec renamed = replace_free(term, from, :use(to))
  claim renamed.has_free(name) == term.has_free(name)
  claim captured_name(renamed, name, replacement) == captured_name(term, name, replacement)

  match term {
    :use(_) => {}
    :lambda(_, body) => renaming_adds_no_capture(body, from, to, name, replacement)
    :apply(function, argument) => {
      renaming_adds_no_capture(function, from, to, name, replacement)
      renaming_adds_no_capture(argument, from, to, name, replacement)
    }
    :let(_, definition, body) => {
      renaming_adds_no_capture(definition, from, to, name, replacement)
      renaming_adds_no_capture(body, from, to, name, replacement)
    }
  }
}

// A careless result never has more free uses of a name than it should, and has fewer of one that's
// captured. That's how the two results are told apart.
proof fn capture_loses_a_use(term: Term, name: Name, replacement: Term, counted: Name) {
  spec found = free_uses(shape_of(replace_free(term, name, replacement)), counted)
  spec wanted = free_uses(meaning(term, name, replacement), counted)
  claim found <= wanted
  claim if captured_name(term, name, replacement) == some(counted) { found < wanted }

  match term {
    :use(_) => {}
    :lambda(binder, _) if binder == name => {
      shape.shape_keeps_free_names(term, name)
      plugging_nothing(shape_of(term), name, shape_of(replacement))
    }
    :lambda(binder, body) => {
      capture_loses_a_use(body, name, replacement, counted)
      uses_after_binding(shape_of(replace_free(body, name, replacement)), binder, :nearest, counted)
      uses_after_plugging(shape_of(body), name, shape_of(replacement), binder, :nearest, counted)
    }
    :apply(function, argument) => {
      capture_loses_a_use(function, name, replacement, counted)
      capture_loses_a_use(argument, name, replacement, counted)
    }
    :let(binder, definition, body) => {
      capture_loses_a_use(definition, name, replacement, counted)
      if binder == name {
        shape.binding_takes_one_name(shape_of(body), binder, :nearest, name)

        // So the body has no free use left to replace.
        plugging_nothing(shape_of(body).bind(binder, :nearest), name, shape_of(replacement))
      } else {
        capture_loses_a_use(body, name, replacement, counted)
        uses_after_binding(
          shape_of(replace_free(body, name, replacement)),
          binder,
          :nearest,
          counted,
        )
        uses_after_plugging(shape_of(body), name, shape_of(replacement), binder, :nearest, counted)
      }
    }
  }
}

spec fn free_uses(shape: Shape, name: Name) -> Int {
  claim result >= 0 and (result > 0) == has_free(shape, name)

  match shape {
    :free(used) => if used == name { 1 } else { 0 }
    :bound(_) => 0
    :lambda(body) => free_uses(body, name)
    :apply(function, argument) => free_uses(function, name) + free_uses(argument, name)
    :let(definition, body) => free_uses(definition, name) + free_uses(body, name)
  }
}

proof fn uses_after_binding(shape: Shape, binder: Name, depth: Depth, counted: Name) {
  claim free_uses(shape.bind(binder, depth), counted)
    == if counted == binder { 0 } else { free_uses(shape, counted) }

  match shape {
    :free(_) | :bound(_) => {}
    :lambda(body) => uses_after_binding(body, binder, :beyond(depth), counted)
    :apply(function, argument) => {
      uses_after_binding(function, binder, depth, counted)
      uses_after_binding(argument, binder, depth, counted)
    }
    :let(definition, body) => {
      uses_after_binding(definition, binder, depth, counted)
      uses_after_binding(body, binder, :beyond(depth), counted)
    }
  }
}

proof fn uses_after_plugging(
  shape: Shape,
  name: Name,
  filler: Shape,
  binder: Name,
  depth: Depth,
  counted: Name,
) {
  require binder != name

  spec uses = free_uses(plug(shape.bind(binder, depth), name, filler), counted)
  claim if counted != binder { uses == free_uses(plug(shape, name, filler), counted) }
  claim if has_free(shape, name) and has_free(filler, counted) { uses > 0 }

  match shape {
    :free(_) | :bound(_) => {}
    :lambda(body) => uses_after_plugging(body, name, filler, binder, :beyond(depth), counted)
    :apply(function, argument) => {
      uses_after_plugging(function, name, filler, binder, depth, counted)
      uses_after_plugging(argument, name, filler, binder, depth, counted)
    }
    :let(definition, body) => {
      uses_after_plugging(definition, name, filler, binder, depth, counted)
      uses_after_plugging(body, name, filler, binder, :beyond(depth), counted)
    }
  }
}

proof fn plugging_passes_a_binder(
  shape: Shape,
  name: Name,
  filler: Shape,
  binder: Name,
  depth: Depth,
) {
  require binder != name and not (has_free(shape, name) and has_free(filler, binder))
  claim plug(shape, name, filler).bind(binder, depth)
    == plug(shape.bind(binder, depth), name, filler)

  match shape {
    :free(used) if used == name => binding_nothing(filler, binder, depth)
    :free(_) | :bound(_) => {}
    :lambda(body) => plugging_passes_a_binder(body, name, filler, binder, :beyond(depth))
    :apply(function, argument) => {
      plugging_passes_a_binder(function, name, filler, binder, depth)
      plugging_passes_a_binder(argument, name, filler, binder, depth)
    }
    :let(definition, body) => {
      plugging_passes_a_binder(definition, name, filler, binder, depth)
      plugging_passes_a_binder(body, name, filler, binder, :beyond(depth))
    }
  }
}

proof fn binding_forgets_the_name(shape: Shape, from: Name, to: Name, depth: Depth) {
  require not has_free(shape, to)
  claim plug(shape, from, :free(to)).bind(to, depth) == shape.bind(from, depth)

  match shape {
    :free(_) | :bound(_) => {}
    :lambda(body) => binding_forgets_the_name(body, from, to, :beyond(depth))
    :apply(function, argument) => {
      binding_forgets_the_name(function, from, to, depth)
      binding_forgets_the_name(argument, from, to, depth)
    }
    :let(definition, body) => {
      binding_forgets_the_name(definition, from, to, depth)
      binding_forgets_the_name(body, from, to, :beyond(depth))
    }
  }
}

proof fn plugging_nothing(shape: Shape, name: Name, filler: Shape) {
  require not has_free(shape, name)
  claim plug(shape, name, filler) == shape

  match shape {
    :free(_) | :bound(_) => {}
    :lambda(body) => plugging_nothing(body, name, filler)
    :apply(function, argument) => {
      plugging_nothing(function, name, filler)
      plugging_nothing(argument, name, filler)
    }
    :let(definition, body) => {
      plugging_nothing(definition, name, filler)
      plugging_nothing(body, name, filler)
    }
  }
}

proof fn binding_nothing(shape: Shape, name: Name, depth: Depth) {
  require not has_free(shape, name)
  claim shape.bind(name, depth) == shape

  match shape {
    :free(_) | :bound(_) => {}
    :lambda(body) => binding_nothing(body, name, :beyond(depth))
    :apply(function, argument) => {
      binding_nothing(function, name, depth)
      binding_nothing(argument, name, depth)
    }
    :let(definition, body) => {
      binding_nothing(definition, name, depth)
      binding_nothing(body, name, :beyond(depth))
    }
  }
}
