import ../rules/diagnosis { diagnose }
import ../rules/parse { parse }
import ../rules/samples { terms_of_size }
import ./names { plain }

// What's said about an answer to body[x := replacement], up to the advice that follows it.
fn said(body: Str, replacement: Str, answer: Str) -> Text {
  task = Substitution { body: parse(body), name: "x", replacement: parse(replacement) }
  [finding] = diagnose(task, parse(answer)) else panic("each answer here has one slip")
  text = explain(task, finding.slip)
  expect text.bytes.count(c => c == '$') % 2 == 0
  "{title(finding.slip)}: {plain(text).cut('.').0}"
}

test "each slip is described with the right names in the right places" {
  expect said("λy. x y", "y", "λy. y y")
    == "Free name captured: What you put in for x has landed under λy, which now owns a name that was free"
  expect said("λy. x y z", "y", "λz. y z z")
    == "Free name captured: You renamed λy to λz, but there’s a free z in its body, which it now owns"
  expect said("x (λx. x)", "y", "y (λx. y)")
    == "Shadowing overlooked: You replaced a use of x that a λx owns"
  expect said("λz. λy. x z y", "y", "λz. λz. y z z")
    == "Shadowing overlooked: Your renaming put one λz inside another, and the inner one has taken a use from the outer"
  expect said("λy. x y (λy. y)", "y", "λz. y z (λy. z)")
    == "Shadowing overlooked: You renamed an outer λy to λz, and with it a use that an inner λy owns"
  expect said("x (λx. x x)", "y", "y (λx. x y)")
    == "Scope ended too soon: You rightly left one bound x alone, but replaced another that a λx still owns"
  expect said("λy. y x y", "y", "λz. z y y")
    == "Scope ended too soon: You renamed λy to λz, but left behind a use of y that it owned"
  expect said("λz. z x", "y", "(λz. z) y")
    == "Scope ended too soon: Your parentheses close λz before the end of its body"
  expect said("x y", "λz. z", "λz. z y")
    == "Check the parentheses: In your answer λz swallows what comes after its body"
  expect said("x x", "y", "y x") == "A free use was missed: A free x is still there"
  expect said("λy. x y", "y", "λy. z y")
    == "A free name was changed: You wrote z for the free name y"
  expect said("λy. x y", "z", "λy. z w") == "A different name: You wrote w where y belongs"
  expect said("f x", "y z", "f y z")
    == "Check the parentheses: Your applications are grouped differently"
  expect said("f x", "y", "y") == "A different term: Your answer isn’t built like the term"
}

test "a let is called a let, and a λ beside it is still a λ" {
  expect said("let y = z in x y", "y", "let y = z in y y")
    == "Free name captured: What you put in for x has landed under let y, which now owns a name that was free"
  expect said("let y = f in x y z", "y", "let z = f in y z z")
    == "Free name captured: You renamed let y to let z, but there’s a free z in its body, which it now owns"
  expect said("λx. let x = z in x", "y", "λx. let x = z in y")
    == "Shadowing overlooked: You replaced a use of x that a let x owns"
  expect said("λz. let y = f in x z y", "y", "λz. let z = f in y z z")
    == "Shadowing overlooked: Your renaming put one let z inside a λz, and the inner one has taken a use from the outer"
  expect said("let y = f in x y (λy. y)", "y", "let z = f in y z (λy. z)")
    == "Shadowing overlooked: You renamed an outer let y to let z, and with it a use that an inner λy owns"
  expect said("x (let x = y in x x)", "z", "z (let x = y in x z)")
    == "Scope ended too soon: You rightly left one bound x alone, but replaced another that a let x still owns"
  expect said("let y = y in x y", "y", "let z = y in y y")
    == "Scope ended too soon: You renamed let y to let z, but left behind a use of y that it owned"
  expect said("(λx. x) (let x = z in x x)", "f y", "(λx. x) ((let x = z in x) (f y))")
    == "Scope ended too soon: Your parentheses close let x before the end of its body"
  expect said("x y", "let z = f in z", "let z = f in z y")
    == "Check the parentheses: In your answer let z swallows what comes after its body"
}

test "no note on a term that has only lets speaks of a λ" {
  set_time_limit(120s)
  terms = terms_of_size(each(3, 5)).filter(term => not Line.of(term).has(:lambda))
  replacement = parse(each("y", "y x"))
  for body in terms {
    task = Substitution { body, name: "x", replacement }
    for answer in terms {
      for finding in diagnose(task, answer) {
        if Line.of(body).has(:let) { expect not explain(task, finding.slip).contains("λ") }
      }
    }
  }
}
