import ./line { text_of }
import ./parse { parse }
import ./samples { terms_of_size }
import ./students { by_find_and_replace }

fn task(body: Str, name: Str, replacement: Str) -> Substitution {
  Substitution { body: parse(body), name, replacement: parse(replacement) }
}

fn answer(body: Str, name: Str, replacement: Str) -> Text {
  text_of(task(body, name, replacement).result())
}

test "only free uses are replaced" {
  expect answer("x (λx. x) x", "x", "f z") == "f z (λx. x) (f z)"
  expect answer("λx. y x", "x", "y") == "λx. y x"
  expect answer("y", "x", "z") == "y"
  expect answer("x", "x", "x x") == "x x"
}

test "a binder is renamed only if it would capture something" {
  expect answer("λy. x y", "x", "y") == "λy′. y y′"
  expect answer("(λy. y) x", "x", "y") == "(λy. y) y"
  expect answer("λy. x y", "x", "λy. y") == "λy. (λy. y) y"
  expect answer("λy. λz. x y z", "x", "z y") == "λy′. λz′. z y y′ z′"
}

test "a new name clashes with nothing" {
  expect answer("λy. x y y′", "x", "y") == "λy′′. y y′′ y′"
  expect answer("λy. x y", "x", "y y′") == "λy′′. y y′ y′′"
  expect answer("λy. λy′. x y", "x", "y") == "λy′′. λy′. y y′′"
  expect answer("λy. y′ y", "y′", "y") == "λy′′. y y′′"
}

test "careless substitution captures" {
  risky = task("λy. x y", "x", "y")
  expect risky.risks_capture() and text_of(risky.careless_result()) == "λy. y y"
  expect not task("λy. λx. x y", "x", "y").risks_capture()
}

test "substitution always enters a definition, and enters the body unless the let binds the name" {
  expect answer("let x = x in x z", "x", "y") == "let x = y in x z"
  expect answer("let z = x in x z", "x", "y") == "let z = y in y z"
  expect answer("let x = λy. x y in x", "x", "y") == "let x = λy′. y y′ in x"
}

test "a let is renamed only if its body would capture, and its definition is left alone" {
  expect answer("let y = x in y", "x", "y") == "let y = y in y"
  expect answer("let y = y in x y", "x", "y") == "let y′ = y in y y′"
  expect answer("let y = y′ in x y", "x", "y") == "let y′′ = y′ in y y′′"
  expect answer("λx. let x = x y in x", "y", "x") == "λx′. let x = x′ x in x"
  expect answer("λy. x y", "x", "let y = y in y") == "λy′. (let y = y in y) y′"
}

test "the find-and-replace that the claims name is what an editor does to the text" {
  for body in terms_of_size(each(1..=6)) {
    for new_name in ["y", "z"] {
      changed = Substitution { body, name: "x", replacement: :use(new_name) }
      expect changed.find_and_replace_result() == parse(by_find_and_replace(changed))
    }
  }
}
