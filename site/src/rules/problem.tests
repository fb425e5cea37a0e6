import ./parse { parse }

fn traps(body: Str, replacement: Str) -> List<Trap> {
  Problem(Substitution { body: parse(body), name: "x", replacement: parse(replacement) }).traps
}

expect traps("(λx. x) (λx. x) x", "y") == []
expect traps("x (λx. λx. x)", "y") == [:shadowing]
expect traps("x (λx. x z x)", "y") == [:scope]
expect traps("x (λx. z x x)", "y") == []
expect traps("λy. x y", "y") == [:capture]
expect traps("λy. x y", "λy. y") == []
expect traps("λy. x (λx. x (λy. y x))", "y") == [:shadowing, :scope, :capture]

test "a problem of one's own has to be readable, and small enough to answer" {
  expect Problem.read(`\y. x y`, "x", "y").map(problem => problem.traps) == some([Trap.capture])
  expect Problem.read("(x", "x", "y") is none and Problem.read("x", "x y", "y") is none
  expect Problem.read("λabcdefghi. x", "x", "y") is not none
  expect Problem.read("λabcdefghij. x", "x", "y") is none
  expect Problem.read("x".repeat(20), "x", "y".repeat(20)) is none
  expect Problem.read("z", "x", "y".repeat(150)) is none
}
