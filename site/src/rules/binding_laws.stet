// What's proved about ownership: the arrows and the typed answers are marked by the same binding.
import ./binding { binder_count, binder_of, defines, use_count, use_name }
import ./line { Line, lays_out }
import ./owner { Owner, owner_of }
import ./shape { Depth, Shape, shape_of }
import ./term { Name, Term }

// Whether this is the arrow that the term's tree gives the use.
pub spec fn is_right_arrow(term: Term, use: Int, arrow: Owner) -> Bool {
  match arrow {
    :free => binder_of(term, use) is none
    :binder(index) => binder_of(term, use) == some(index)
  }
}

// Each use has one right arrow, and it's the one that's found on the term's line.
pub proof fn arrows_follow_the_tree(line: Line, term: Term, use: Int) {
  require lays_out(line, term) and 0 <= use < line.uses.size
  claim every arrow: Owner {
    is_right_arrow(term, use, arrow) == (arrow == owner_of(line, line.uses[use]))
  }

  binding.owner_is_last_in_reach(term, use, 0)
  if owner_of(line, line.uses[use]) is :binder(found) {
    binding.owner_is_last_in_reach(term, use, found)
  }
}

// A use's arrow goes where the shape that answers are marked by says that the use points.
pub proof fn arrows_agree_with_shapes(term: Term, use: Int) {
  spec line = Line.of(term)
  claim line.uses.size == uses_in(shape_of(term))
  claim if 0 <= use < line.uses.size {
    match owner_of(line, line.uses[use]) {
      :free => target_of(shape_of(term), use) == :free(line.uses[use].name)
      :binder(index) => target_of(shape_of(term), use) == :binder(index)
    }
  }

  shapes_follow_the_tree(term, use)
  if 0 <= use < line.uses.size { arrows_follow_the_tree(line, term, use) }
}

// A let never owns a use in its own definition: not in the arrows, nor in the scope that's drawn,
// nor in the shape that answers are marked by.
pub proof fn no_let_is_recursive(term: Term, binder: Int, use: Int) {
  spec line = Line.of(term)
  claim if 0 <= use < use_count(term) and defines(term, binder, use) {
    owner_of(line, line.uses[use]) != :binder(binder)
      and not line.binders[binder].covers(line.uses[use])
      and target_of(shape_of(term), use) != :binder(binder)
  }

  arrows_agree_with_shapes(term, use)
}

// Only a part of a shape can have a use that points outside it.
spec type Target = free(Name) | binder(Int) | outside(Depth)

// Follows a use's depth outward, one binder at a time, without looking at any bound name.
spec fn target_of(shape: Shape, use: Int) -> Target {
  match shape {
    :free(name) => :free(name)
    :bound(depth) => :outside(depth)
    :lambda(body) => match target_of(body, use) {
      :free(name) => :free(name)
      :binder(inner) => :binder(inner + 1)
      :outside(:nearest) => :binder(0)
      :outside(:beyond(depth)) => :outside(depth)
    }
    :apply(function, _) if use < uses_in(function) => target_of(function, use)
    :apply(function, argument) => match target_of(argument, use - uses_in(function)) {
      :binder(inner) => :binder(inner + binders_in(function))
      other => other
    }
    :let(definition, _) if use < uses_in(definition) => match target_of(definition, use) {
      :binder(inner) => :binder(inner + 1)
      other => other
    }
    :let(definition, body) => match target_of(body, use - uses_in(definition)) {
      :free(name) => :free(name)
      :binder(inner) => :binder(inner + 1 + binders_in(definition))
      :outside(:nearest) => :binder(0)
      :outside(:beyond(depth)) => :outside(depth)
    }
  }
}

spec fn uses_in(shape: Shape) -> Int {
  match shape {
    :free(_) | :bound(_) => 1
    :lambda(body) => uses_in(body)
    :apply(function, argument) => uses_in(function) + uses_in(argument)
    :let(definition, body) => uses_in(definition) + uses_in(body)
  }
}

spec fn binders_in(shape: Shape) -> Int {
  match shape {
    :free(_) | :bound(_) => 0
    :lambda(body) => binders_in(body) + 1
    :apply(function, argument) => binders_in(function) + binders_in(argument)
    :let(definition, body) => 1 + binders_in(definition) + binders_in(body)
  }
}

pub proof fn shapes_follow_the_tree(term: Term, use: Int) {
  spec shape = shape_of(term)
  claim uses_in(shape) == use_count(term) and binders_in(shape) == binder_count(term)
  claim match binder_of(term, use) {
    some(index) => target_of(shape, use) == :binder(index)
    none => target_of(shape, use) == :free(use_name(term, use))
  }

  match term {
    :use(_) => {}
    :lambda(binder, body) => {
      shapes_follow_the_tree(body, use)
      binding_takes_free_uses(shape_of(body), binder, :nearest, use)
    }
    :apply(function, argument) => {
      shapes_follow_the_tree(function, use)
      shapes_follow_the_tree(argument, use - use_count(function))
    }
    :let(binder, definition, body) => {
      shapes_follow_the_tree(definition, use)
      shapes_follow_the_tree(body, use - use_count(definition))
      binding_takes_free_uses(shape_of(body), binder, :nearest, use - use_count(definition))
    }
  }
}

proof fn binding_takes_free_uses(shape: Shape, name: Name, depth: Depth, use: Int) {
  spec after = shape.bind(name, depth)
  spec target = target_of(shape, use)
  claim uses_in(after) == uses_in(shape) and binders_in(after) == binders_in(shape)
  claim target_of(after, use) == if target == :free(name) { Target.outside(depth) } else { target }

  match shape {
    :free(_) | :bound(_) => {}
    :lambda(body) => binding_takes_free_uses(body, name, :beyond(depth), use)
    :apply(function, argument) => {
      binding_takes_free_uses(function, name, depth, use)
      binding_takes_free_uses(argument, name, depth, use - uses_in(function))
    }
    :let(definition, body) => {
      binding_takes_free_uses(definition, name, depth, use)
      binding_takes_free_uses(body, name, :beyond(depth), use - uses_in(definition))
    }
  }
}
