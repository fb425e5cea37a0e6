import ./samples { Sample, terms_of_size }

// The textbook's definition, which walks both terms at once and pairs up their binders.
fn correspond(first: Term, second: Term, pairs: [(Name, Name)]) -> Bool {
  match (first, second) {
    (:use(a), :use(b)) => {
      nearest = pairs.last_where(pair => pair.0 == a or pair.1 == b) else return a == b
      nearest.0 == a and nearest.1 == b
    }
    (:lambda(a, left), :lambda(b, right)) => correspond(left, right, pairs + [(a, b)])
    (:apply(f, a), :apply(g, b)) => correspond(f, g, pairs) and correspond(a, b, pairs)
    (:let(a, m, left), :let(b, n, right)) =>
      correspond(m, n, pairs) and correspond(left, right, pairs + [(a, b)])
    else => false
  }
}

// Gives every binder a name of its own, made from its depth.
fn renamed(term: Term, scope: [Name]) -> Term {
  match term {
    :use(name) => :use(scope.find_last_where(it => it == name).map(at => "v{at}") else name)
    :lambda(binder, body) => :lambda("v{scope.size}", renamed(body, scope + [binder]))
    :apply(function, argument) => :apply(renamed(function, scope), renamed(argument, scope))
    :let(binder, definition, body) =>
      :let("v{scope.size}", renamed(definition, scope), renamed(body, scope + [binder]))
  }
}

expect are_equivalent(:lambda("x", :use("x")), :lambda("y", :use("y")))
expect not are_equivalent(:lambda("x", :use("y")), :lambda("y", :use("y")))
expect not are_equivalent(:use("x"), :use("y"))

test "equivalence is the textbook's, on every pair of small terms" {
  terms = terms_of_size(each(1..=5))
  for first in terms {
    for second in terms {
      expect are_equivalent(first, second) == correspond(first, second, [])
    }
  }
}

test "renaming every binder gives an equivalent term" (sample: Sample) {
  expect are_equivalent(sample.term(), renamed(sample.term(), []))
}
