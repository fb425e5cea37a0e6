import ./line { text_of }
import ./samples { Sample, terms_of_size }

fn tidied(text: Str) -> Text { text_of(parse(text)) }

test "a body runs as far right as it can, and application groups to the left" {
  expect parse("λx. x y") == :lambda("x", :apply(:use("x"), :use("y")))
  expect parse("x y z") == :apply(:apply(:use("x"), :use("y")), :use("z"))
  expect parse("x λy. y z") == parse("x (λy. (y z))")
}

test "the usual shorthands are read" {
  expect tidied(`\x.\y.xy`) == "λx. λy. x y"
  expect tidied("λxy z.x(yz)") == "λx. λy. λz. x (y z)"
  expect tidied("  ( (x) )  ") == "x"
  expect tidied("λy'.y’y′y12 y''") == "λy′. y′ y′ y12 y′′"
  expect tidied("((λx.x) (λy.y)) z") == "(λx. x) (λy. y) z"
}

test "each typing mistake is named" {
  expect parse(" ") fails Unreadable.blank
  expect parse("(x y") fails Unreadable.unclosed
  expect parse("x) y") fails Unreadable.unopened
  expect parse("x ()") fails Unreadable.empty_parentheses
  expect parse("λ. x") fails Unreadable.no_binder_name
  expect parse("λx (x)") fails Unreadable.no_dot
  expect parse("(λx y.) z") fails Unreadable.no_body("y")
  expect parse("x + y") fails Unreadable.stray('+')
  expect parse("x. y") fails Unreadable.stray('.')
  expect parse_name("xy") fails Unreadable.not_a_name
  expect parse_name(" y' ") == "y′"
}

test "a definition ends at the matching in, and a let's body runs as far right as it can" {
  expect parse("let x = y in x z") == :let("x", :use("y"), :apply(:use("x"), :use("z")))
  expect parse("let x = let y = λz. z in y in f x let z = x in z")
    == parse("let x = (let y = (λz. z) in y) in (f x (let z = x in z))")
  expect tidied("(let x=(y)in(x))z") == "(let x = y in x) z"
  expect tidied("λx.let y'=x in λz.y'") == "λx. let y′ = x in λz. y′"
}

test "let and in are just letters if part of a name touches them" {
  expect tidied("fin") == "f i n" and tidied("i n") == "i n" and tidied("inlet") == "i n l e t"
  expect tidied("Xin inX lets") == "X i n i n X l e t s"
  expect tidied("x1in in1 let2") == "x1 i n i n1 l e t2"
  for prime in ["'", "’", "‘", "′"] { expect tidied("x{prime}let in{prime}") == "x′ l e t i n′" }

  expect tidied("let i = n in l e t") == "let i = n in l e t"
}

test "each missing part of a let is named, and so is a stray in" {
  expect parse("let x = y") fails Unreadable.no_in("x")
  expect parse("(let x = y) in x") fails Unreadable.no_in("x")
  expect parse("let x in y") fails Unreadable.no_equals
  expect parse("let xy = z in x") fails Unreadable.no_equals
  expect parse("let = y in z") fails Unreadable.no_let_name
  expect parse("let in = y in z") fails Unreadable.no_let_name
  expect parse("let x = in y") fails Unreadable.no_definition("x")
  expect parse("let x = y in") fails Unreadable.no_let_body("x")
  expect parse("x in y") fails Unreadable.stray_in
  expect parse("let x = (y in x)") fails Unreadable.stray_in
  expect parse("let x = y in x in z") fails Unreadable.stray_in
  expect parse("λin. x") fails Unreadable.no_binder_name
  expect parse("x = y") fails Unreadable.stray('=')
  expect parse_name("in") fails Unreadable.not_a_name
}

test "a character that no term can have is named, wherever it's put" {
  character = each('α', '₁', 'é', '_', '*', '\u{2033}', '𝑥')
  for term in terms_of_size(each(1..=4)) {
    written = text_of(term).chars.list()
    for at in 0..=written.size {
      text = (written[..at] + [character] + written[at..]).map(it => "{it}").join("")
      expect fault_in(text) == some(Unreadable.stray(character))
    }
  }

  expect Unreadable.stray(character).message().contains("A name is one letter from a to z")
  expect fault_in_name("{character}") == some(Unreadable.stray(character))
  expect fault_in_name("x{character}") == some(Unreadable.stray(character))
}

test "a dot or an = that really is missing is still asked for" {
  expect parse(`\x -> x (\y. y)`) fails Unreadable.no_dot
  expect parse("λx, x") fails Unreadable.no_dot
  expect parse("let x <- y in let z = x in z") fails Unreadable.no_equals
  expect Unreadable.stray('.').message() == "“.” doesn’t belong there."
}

test "the longest and the deepest terms are read, and a longer one is refused" {
  expect tidied("x".repeat(200)) == "x" + " x".repeat(199)
  expect tidied("λ{"x".repeat(197)}.x") == "λx. ".repeat(197) + "x"
  expect parse("(".repeat(200)) fails Unreadable.unclosed
  expect parse("x".repeat(201)) fails Unreadable.too_long
}

test "a term reads back as it was written" (sample: Sample) {
  text = text_of(sample.term())
  if text.char_count() <= max_length { expect parse(text) == sample.term() }
}

test "any text is either read or refused" (text: Text) {
  _ = parse(text) catch problem { expect not problem.message().is_empty() }
}
