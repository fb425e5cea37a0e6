import ./parse { parse }
import ./samples { Sample }
import ./term { Name, Term }

fn owners(text: Str) -> List<Owner> { owners_in(Line.of(parse(text))) }

expect owners("x") == [:free]
expect owners("λx. y x x") == [:free, :binder(0), :binder(0)]
expect owners("(λx. x) x") == [:binder(0), :free]
expect owners("x (λx. x (λx. x) x)") == [:free, :binder(0), :binder(1), :binder(0)]
expect owners("λx. λy. λx. x y") == [:binder(2), :binder(1)]
expect owners("λx. let x = x y in x") == [:binder(0), :free, :binder(1)]
expect owners("let x = λx. x in λy. x y") == [:binder(1), :binder(0), :binder(2)]
expect owners("let y = let x = x in x in x y") == [:free, :binder(1), :free, :binder(0)]

// Finds the owners from the tree alone, carrying the enclosing binders down to each use.
fn walk(term: Term, scope: [(Name, Int)], edit binders_seen: Int) -> List<Owner> {
  match term {
    :use(name) => [scope.last_where(it => it.0 == name).map(it => Owner.binder(it.1)) else :free]
    :lambda(name, body) => {
      binders_seen += 1
      walk(body, scope + [(name, binders_seen - 1)], edit binders_seen)
    }
    :apply(function, argument) => {
      left = walk(function, scope, edit binders_seen)
      left + walk(argument, scope, edit binders_seen)
    }
    :let(name, definition, body) => {
      inside = scope + [(name, binders_seen)]
      binders_seen += 1
      left = walk(definition, scope, edit binders_seen)
      left + walk(body, inside, edit binders_seen)
    }
  }
}

test "the owners on the line are the owners in the tree" (sample: Sample) {
  var binders_seen = 0
  expect owners_in(Line.of(sample.term())) == walk(sample.term(), [], edit binders_seen)
}
