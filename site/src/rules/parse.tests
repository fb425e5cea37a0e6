import ./line { text_of }
import ./samples { Sample }

fn tidied(text: Str) -> Text { text_of(parse(text)) }

test "a body runs as far right as it can, and application groups to the left" {
  expect parse("λx. x y") == :lambda("x", :apply(:use("x"), :use("y")))
  expect parse("x y z") == :apply(:apply(:use("x"), :use("y")), :use("z"))
  expect parse("x λy. y z") == parse("x (λy. (y z))")
}

test "the usual shorthands are read" {
  expect tidied(`\x.\y.xy`) == "λx. λy. x y"
  expect tidied("λxy z.x(yz)") == "λx. λy. λz. x (y z)"
  expect tidied("  ( (x) )  ") == "x"
  expect tidied("λy'.y’y′y12 y''") == "λy′. y′ y′ y12 y′′"
  expect tidied("((λx.x) (λy.y)) z") == "(λx. x) (λy. y) z"
}

test "each typing mistake is named" {
  expect parse(" ") fails Unreadable.blank
  expect parse("(x y") fails Unreadable.unclosed
  expect parse("x) y") fails Unreadable.unopened
  expect parse("x ()") fails Unreadable.empty_parentheses
  expect parse("λ. x") fails Unreadable.no_binder_name
  expect parse("λx (x)") fails Unreadable.no_dot
  expect parse("(λx y.) z") fails Unreadable.no_body("y")
  expect parse("x + y") fails Unreadable.stray('+')
  expect parse("x. y") fails Unreadable.stray('.')
  expect parse_name("xy") fails Unreadable.not_a_name
  expect parse_name(" y' ") == "y′"
}

test "the longest and the deepest terms are read, and a longer one is refused" {
  expect tidied("x".repeat(200)) == "x" + " x".repeat(199)
  expect tidied("λ{"x".repeat(197)}.x") == "λx. ".repeat(197) + "x"
  expect parse("(".repeat(200)) fails Unreadable.unclosed
  expect parse("x".repeat(201)) fails Unreadable.too_long
}

test "a term reads back as it was written" (sample: Sample) {
  text = text_of(sample.term())
  if text.char_count() <= max_length { expect parse(text) == sample.term() }
}

test "any text is either read or refused" (text: Text) {
  _ = parse(text) catch problem { expect not problem.message().is_empty() }
}
