import ./parse { parse }

fn traps(body: Str, replacement: Str) -> List<Trap> {
  Problem(Substitution { body: parse(body), name: "x", replacement: parse(replacement) }).traps
}

expect traps("(λx. x) (λx. x) x", "y") == []
expect traps("x (λx. λx. x)", "y") == [:shadowing]
expect traps("x (λx. x z x)", "y") == [:scope]
expect traps("x (λx. z x x)", "y") == []
expect traps("λy. x y", "y") == [:capture]
expect traps("λy. x y", "λy. y") == []
expect traps("λy. x (λx. x (λy. y x))", "y") == [:shadowing, :scope, :capture]
