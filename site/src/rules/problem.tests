import ./parse { parse }
import ./samples { Sample }

fn traps(body: Str, replacement: Str) -> List<Trap> {
  task = Substitution { body: parse(body), name: "x", replacement: parse(replacement) }
  Problem(task, :own).traps
}

expect traps("(λx. x) (λx. x) x", "y") == []
expect traps("x (λx. λx. x)", "y") == [:shadowing]
expect traps("x (λx. x z x)", "y") == [:scope]
expect traps("x (λx. z x x)", "y") == []
expect traps("λy. x y", "y") == [:capture]
expect traps("λy. x y", "λy. y") == []
expect traps("let x = x in x z", "y") == [:recursion]
expect traps("let x = λz. z x in z", "y") == [:recursion]
expect traps("let y = y in x y", "z") == []
expect traps("λx. let x = x in z", "y") == []
expect traps("let y = x in y", "y") == []
expect traps("let y = z in x y", "y") == [:capture]
expect traps("x (let x = y in x x)", "y") == [:scope]
expect traps("λx. let x = y in x", "y") == [:shadowing]
expect traps("let x = λx. x in x", "y") == []
expect traps("λy. x (λx. x (λy. y x))", "y") == [:shadowing, :scope, :capture]

// The traps that can be fallen into while renaming a binder of body[x := y].
fn in_renaming(body: Str) -> List<Trap> {
  task = Substitution { body: parse(body), name: "x", replacement: :use("y") }
  [Trap.shadowing, :scope, :recursion].filter(trap => invites_slip_in_renaming(task, trap))
}

expect in_renaming("λy. x y") == []
expect in_renaming("λy. x y y") == [:scope]
expect in_renaming("λy. x y (λy. y)") == [:shadowing]
expect in_renaming("λy. x y (λy. z)") == []
expect in_renaming("λy. y (λy. y) x y") == [:shadowing, :scope]
expect in_renaming("x (λy. y y (λy. y))") == []
expect in_renaming("λx. λy. x y y") == []
expect in_renaming("(λy. x y) (λy. y y)") == []
expect in_renaming("let y = y in let x = x in x y") == [:recursion]
expect in_renaming("let y = z in x y y (let y = z in y)") == [:shadowing, :scope]
expect in_renaming("let y = y in x") == []
expect in_renaming("let y = y x in y") == []
expect in_renaming("let y = λy. y in x y") == []

test "a problem of one's own has to be readable, and small enough to answer" {
  expect Problem.read(`\y. x y`, "x", "y").map(problem => problem.traps) == some([Trap.capture])
  expect Problem.read("(x", "x", "y") is none and Problem.read("x", "x y", "y") is none
  expect Problem.read("λabcdefghi. x", "x", "y") is not none
  expect Problem.read("λabcdefghij. x", "x", "y") is none
  expect Problem.read("λabcdefgh. let i = x in x", "x", "y") is not none
  expect Problem.read("λabcdefghi. let j = x in x", "x", "y") is none
  expect Problem.read("x".repeat(20), "x", "y".repeat(20)) is none
  expect Problem.read("z", "x", "y".repeat(150)) is none
}

// The text with just those spaces that its keywords need.
fn squeezed(text: Str) -> Text {
  text.replace(" ", "").replace("let", " let ").replace("in", " in ")
}

test "a problem of one's own comes back from its address, and its answer can be typed" (
  body: Sample,
  filler: Sample,
) {
  // Without its spaces a term can be short enough to type, and yet too long once it's tidied.
  (typed, typed_filler) = (text_of(body.term()), text_of(filler.term()))
  problem = Problem.read(squeezed(typed), "x", squeezed(typed_filler)) else return
  expect problem.task == Substitution { body: body.term(), name: "x", replacement: filler.term() }
  expect Problem.read(typed, "x", typed_filler) == some(problem)
  expect parse(text_of(problem.answer)) == problem.answer
}
