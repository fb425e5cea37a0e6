// What's proved about renaming: comparing shapes accepts every consistent renaming, and no more.
import ./shape { Depth, Shape, are_equivalent, shape_of }
import ./term { Name, Term }

// The scopes that have been entered in two terms at once, starting with the innermost.
pub type Pairs = outside | pair(first: Name, second: Name, outer: Pairs)

// The textbook's α-equivalence. The terms are built alike, and wherever they have a use, the two
// belong to matching binders or are the same free name.
pub spec fn is_renaming(first: Term, second: Term, pairs: Pairs) -> Bool {
  match (first, second) {
    (:use(a), :use(b)) => uses_match(a, b, pairs)
    (:lambda(a, left), :lambda(b, right)) => is_renaming(left, right, :pair(a, b, pairs))
    (:apply(f, a), :apply(g, b)) => is_renaming(f, g, pairs) and is_renaming(a, b, pairs)
    (:let(a, m, left), :let(b, n, right)) =>
      is_renaming(m, n, pairs) and is_renaming(left, right, :pair(a, b, pairs))
    else => false
  }
}

pub spec fn uses_match(a: Name, b: Name, pairs: Pairs) -> Bool {
  match pairs {
    :outside => a == b
    :pair(first, second, _) if first == a or second == b => first == a and second == b
    :pair(_, _, outer) => uses_match(a, b, outer)
  }
}

pub proof fn equivalence_is_renaming(first: Term, second: Term) {
  claim are_equivalent(first, second) == is_renaming(first, second, :outside)

  shapes_agree_under_binders(first, second, :outside)
}

type Side = first | second

// Hands a shape's free uses to the binders around it. The innermost of those is `depth` away.
spec fn enclosed(shape: Shape, pairs: Pairs, side: Side, depth: Depth) -> Shape {
  match pairs {
    :outside => shape
    :pair(first, second, outer) => {
      name = if side is :first { first } else { second }
      enclosed(shape.bind(name, depth), outer, side, :beyond(depth))
    }
  }
}

proof fn shapes_agree_under_binders(first: Term, second: Term, pairs: Pairs) {
  claim is_renaming(first, second, pairs)
    == (enclosed(shape_of(first), pairs, :first, :nearest)
      == enclosed(shape_of(second), pairs, :second, :nearest))

  enclosing_goes_inside(shape_of(first), pairs, :first, :nearest)
  enclosing_goes_inside(shape_of(second), pairs, :second, :nearest)
  match (first, second) {
    (:use(a), :use(b)) => uses_agree_under_binders(a, b, pairs, :nearest)
    (:lambda(a, left), :lambda(b, right)) =>
      shapes_agree_under_binders(left, right, :pair(a, b, pairs))
    (:apply(f, a), :apply(g, b)) => {
      shapes_agree_under_binders(f, g, pairs)
      shapes_agree_under_binders(a, b, pairs)
    }
    (:let(a, m, left), :let(b, n, right)) => {
      shapes_agree_under_binders(m, n, pairs)
      shapes_agree_under_binders(left, right, :pair(a, b, pairs))
    }
    else => {}
  }
}

proof fn uses_agree_under_binders(a: Name, b: Name, pairs: Pairs, depth: Depth) {
  claim uses_match(a, b, pairs)
    == (enclosed(:free(a), pairs, :first, depth) == enclosed(:free(b), pairs, :second, depth))

  if pairs is :pair(_, _, outer) {
    uses_agree_under_binders(a, b, outer, :beyond(depth))
    enclosing_goes_inside(:bound(depth), outer, :first, :beyond(depth))
    enclosing_goes_inside(:bound(depth), outer, :second, :beyond(depth))
    enclosing_goes_inside(:free(a), outer, :first, :beyond(depth))
    enclosing_goes_inside(:free(b), outer, :second, :beyond(depth))
  }
}

spec fn distance(depth: Depth) -> Int {
  if depth is :beyond(nearer) { distance(nearer) + 1 } else { 0 }
}

// Enclosing a shape changes only its free uses, and gives none to a binder nearer than `depth`.
proof fn enclosing_goes_inside(shape: Shape, pairs: Pairs, side: Side, depth: Depth) {
  spec whole = enclosed(shape, pairs, side, depth)
  claim match shape {
    :free(_) => whole == shape or (whole is :bound(found) and distance(found) >= distance(depth))
    :bound(_) => whole == shape
    :lambda(body) => whole == :lambda(enclosed(body, pairs, side, :beyond(depth)))
    :apply(function, argument) => whole
      == :apply(enclosed(function, pairs, side, depth), enclosed(argument, pairs, side, depth))
    :let(definition, body) => whole
      == :let(enclosed(definition, pairs, side, depth), enclosed(body, pairs, side, :beyond(depth)))
  }

  if pairs is :pair(first, second, outer) {
    name = if side is :first { first } else { second }
    enclosing_goes_inside(shape.bind(name, depth), outer, side, :beyond(depth))
  }
}
