// A term's shape is what's left once its bound names are erased. Free uses keep their names, and
// a bound use says only how many other scopes lie between it and its own binder. Textbooks call
// this the locally nameless form.
import ./term { Name, Term }

pub type Shape = free(Name) | bound(Depth) | lambda(Shape) | apply(Shape, Shape) | let(Shape, Shape)

// This counts in unary, so that there's no number to overflow, and no exception in the proofs.
pub type Depth = nearest | beyond(Depth)

// Whether two terms differ only by a consistent renaming of their bound variables.
pub fn are_equivalent(first: Term, second: Term) -> Bool { shape_of(first) == shape_of(second) }

pub fn shape_of(term: Term) -> Shape {
  match term {
    :use(name) => :free(name)
    :lambda(binder, body) => :lambda(shape_of(body).bind(binder, :nearest))
    :apply(function, argument) => :apply(shape_of(function), shape_of(argument))
    :let(binder, definition, body) =>
      :let(shape_of(definition), shape_of(body).bind(binder, :nearest))
  }
}

// Hands the free uses of a name to a binder, which has `depth` others between it and this shape.
pub fn Shape.bind(self, name: Name, depth: Depth) -> Shape {
  match self {
    :free(used) if used == name => :bound(copy depth)
    :free(_) | :bound(_) => self
    :lambda(body) => :lambda(body.bind(name, :beyond(copy depth)))
    :apply(function, argument) => :apply(function.bind(name, depth), argument.bind(name, depth))
    :let(definition, body) =>
      :let(definition.bind(name, depth), body.bind(name, :beyond(copy depth)))
  }
}

pub spec fn has_free(shape: Shape, name: Name) -> Bool {
  match shape {
    :free(used) => used == name
    :bound(_) => false
    :lambda(body) => has_free(body, name)
    :apply(function, argument) => has_free(function, name) or has_free(argument, name)
    :let(definition, body) => has_free(definition, name) or has_free(body, name)
  }
}

// No renaming can make a free name bound, or turn it into another.
pub proof fn equivalent_terms_share_free_names(first: Term, second: Term, name: Name) {
  claim if are_equivalent(first, second) { first.has_free(name) == second.has_free(name) }

  // Both terms have the free names of the shape that they share.
  shape_keeps_free_names(first, name)

  // The prover finds this half by itself, but a reader would miss it.
  shape_keeps_free_names(second, name)
}

pub proof fn shape_keeps_free_names(term: Term, name: Name) {
  claim has_free(shape_of(term), name) == term.has_free(name)

  match term {
    :use(_) => {}
    :lambda(binder, body) => {
      shape_keeps_free_names(body, name)
      binding_takes_one_name(shape_of(body), binder, :nearest, name)
    }
    :apply(function, argument) => {
      shape_keeps_free_names(function, name)
      shape_keeps_free_names(argument, name)
    }
    :let(binder, definition, body) => {
      shape_keeps_free_names(definition, name)
      shape_keeps_free_names(body, name)
    }
  }
}

pub proof fn binding_takes_one_name(shape: Shape, binder: Name, depth: Depth, name: Name) {
  claim has_free(shape.bind(binder, depth), name) == (name != binder and has_free(shape, name))

  match shape {
    :free(_) | :bound(_) => {}
    :lambda(body) => binding_takes_one_name(body, binder, :beyond(depth), name)
    :apply(function, argument) => {
      binding_takes_one_name(function, binder, depth, name)
      binding_takes_one_name(argument, binder, depth, name)
    }
    :let(definition, body) => {
      binding_takes_one_name(definition, binder, depth, name)
      binding_takes_one_name(body, binder, :beyond(depth), name)
    }
  }
}
