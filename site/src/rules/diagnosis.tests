import ./line { Line, Token }
import ./links
import ./owner { Owner, owners_in }
import ./parse { parse }
import ./samples { Sample, terms_of_size }
import ./slip { Slip, trap_behind }
import ./students { Habit, ways_to_close_one_binder }

// The name that's substituted for is always x.
fn found(body: Str, replacement: Str, answer: Str) -> List<(Slip, List<Int>)> {
  task = Substitution { body: parse(body), name: "x", replacement: parse(replacement) }
  diagnose(task, parse(answer)).map(finding => (finding.slip, finding.uses))
}

test "any choice of bound names is right" {
  for answer in ["λy'. y y'", "λq. y q", "λx. y x"] { expect found("λy. x y", "y", answer) == [] }
  expect found("x (λx. x)", "y", "y (λy. y)") == []
  expect found("x x", "λz. z", "(λa. a) (λb. b)") == []
}

test "a capture is found, whatever the binder is then called" {
  expect found("λy. x y", "y", "λy. y y") == [(:captured(:lambda, "y"), [0])]
  expect found("λy. x y", "y", "λz. z z") == [(:captured(:lambda, "z"), [0])]
  expect found("λy. x y x", "f y", "λy. f y y (f y)") == [(:captured(:lambda, "y"), [1, 4])]
  expect found("λy. x y z", "y", "λz. y z z") == [(:captured_by_new_name(:lambda, "z", "y"), [2])]
}

test "overlooked shadowing is found" {
  expect found("x (λx. x x)", "f y", "f y (λx. f y (f y))")
    == [(:replaced_bound(:lambda, "x"), [2, 3, 4, 5])]
  expect found("λx. x (λx. x)", "y", "λx. x (λx. y)") == [(:replaced_bound(:lambda, "x"), [1])]
  expect found("λz. λy. x z y", "y", "λz. λz. y z z")
    == [(:hidden_by_new_name(:lambda, :lambda, "z"), [1])]
}

test "a scope that's ended too soon is found" {
  expect found("x (λx. x z x)", "y", "y (λx. x z y)") == [(:replaced_late(:lambda, "x"), [3])]
  expect found("x (λx. x x)", "f y", "f y ((λx. x) (f y))") == [(:closed_early(:lambda, "x"), [])]
  expect found("λz. z x", "y", "(λz. z) y") == [(:closed_early(:lambda, "z"), [])]
  expect found("λy. y x y", "y", "λz. z y y") == [(:left_behind(:lambda, "y", "z"), [2])]
}

test "closing every λ after its first item is a scope that's ended too soon" {
  expect found("(λx. x x) (λy. y y) x", "z y", "(λx. x) (z y) ((λy. y) y) (z y)")
    == [(:closed_early(:lambda, "x"), [])]
}

test "the binder that's named is the one that she closed early" {
  body = "(λx. x y) (let x = z in x x)"
  expect found(body, "f y", "(λx. x y) ((let x = z in x) (f y))")
    == [(:closed_early(:let, "x"), [])]
  expect found(body, "f y", "(λx. x) y (let x = z in x) (f y)")
    == [(:closed_early(:lambda, "x"), [])]
}

test "an answer that isn't right for the misread term, or lets another binder run on, is no slip" {
  for answer in ["(λx. x x) (y w)", "(λx. x x) y z", "(λx. x y) (y z)", "(λx. x x) (y z) (y z) y"] {
    expect found("λx. x x x", "y z", answer) == [(:unrecognized, [])]
  }

  expect found("(λx. x x x) (λf. f) z", "y z", "(λx. x x) (y z) (λf. f z)") == [(:unrecognized, [])]
  expect found("λy. λx. x y x", "y z", "λy. (λx. x y) (y z)") == [(:unrecognized, [])]
  expect found("λy. λx. x y x", "y z", "λw. (λa. a w) (y z)") == [(:closed_early(:lambda, "x"), [])]
}

test "a right answer to a term with binders closed early is put down to scope, and nothing else" {
  set_time_limit(120s)
  replacement = parse(each("y", "y z", "x x", "λy. y z", "let x = y in x x"))
  for body in terms_of_size(each(4..=7)) {
    task = Substitution { body, name: "x", replacement }
    once = ways_to_close_one_binder(body)
    for misread in once + once.flat_map(term => ways_to_close_one_binder(term)) {
      findings = diagnose(task, Substitution { ..task, body: misread }.result())
      expect findings is [Finding { slip: :closed_early(_, _), .. }]
    }
  }
}

test "once she has spared a bound use, replacing a later one is a scope that ended too soon" {
  expect found("(λx. (λx. x) x) x", "y", "(λx. (λx. x) y) y")
    == [(:replaced_late(:lambda, "x"), [1])]
  expect found("λx. x (λx. z x)", "y", "λx. x (λx. z y)") == [(:replaced_late(:lambda, "x"), [2])]
  expect found("λx. x (λx. z x)", "y", "λa. a (λb. z y)") == [(:replaced_late(:lambda, "x"), [2])]

  // Sparing some other name shows nothing, and nor does sparing a later x of the same binder.
  expect found("λz. z (λx. z x)", "y", "λz. z (λx. z y)") == [(:replaced_bound(:lambda, "x"), [2])]
  expect found("λx. z x x", "y", "λx. z y x") == [(:replaced_bound(:lambda, "x"), [1])]
}

test "sparing the use of a later λx also shows that she heeds such binders" {
  expect found("λx. y x (λx. x)", "z", "λx. y z (λx. x)") == [(:replaced_late(:lambda, "x"), [1])]
}

test "where two habits give one answer, it's put down to shadowing" {
  task = Substitution { body: parse("(λn. (λn. s n n) n) n"), name: "n", replacement: parse("s") }
  answer = parse("(λn. (λn. s s s) s) s")
  expect Habit.ignores_shadows.answer(task) == answer
  expect Habit.stops_after_first_use.answer(task) == answer
  expect diagnose(task, answer).map(finding => finding.slip) == [Slip.replaced_bound(:lambda, "n")]
}

test "on any small term, a habit is only taken for another that gives the same answer" {
  set_time_limit(120s)
  habit = each(Habit.all)
  replacement = parse(each("z", "y", "z y", "λy. y z"))
  for body in terms_of_size(each(1..=7)) {
    task = Substitution { body, name: "x", replacement }
    for finding in diagnose(task, habit.answer(task)) {
      is_mistaken = trap_behind(finding.slip) != some(habit.trap)
      if is_mistaken {
        expect habit.trap == :scope and finding.slip is :replaced_bound(_, "x")
        expect are_equivalent(habit.answer(task), Habit.ignores_shadows.answer(task))
      }
    }
  }
}

// The term with a new name for each binder, and each use named for the one that its arrow goes to.
fn renamed_by(line: Line, arrows: [Owner]) -> Term {
  var words = line.tokens.map(token => token.text())
  for index, binder in line.binders {
    words[binder.at] = Token.binder(binder.kind, "b{index}").text()
  }

  for index, use in line.uses {
    if arrows[index] is :binder(owner) { words[use.at] = "b{owner}" }
  }

  parse(words.join(""))
}

test "misjudging a bound use is the same slip in a renaming as it is in an arrow" {
  set_time_limit(120s)
  for body in terms_of_size(each(1..=7)) {
    (task, line) = (Substitution { body, name: "w", replacement: :use("z") }, Line.of(body))
    for index, use in line.uses {
      var choices: List<Owner> = [:free]
      for rival, binder in line.binders {
        if binder.could_own(use) or binder.seems_to_own(use) { choices.push(:binder(rival)) }
      }

      var arrows = owners_in(line)
      for choice in choices {
        arrows[index] = choice
        expect diagnose(task, renamed_by(line, arrows)).map(it => trap_behind(it.slip))
          == links.wrong_links(line, arrows).map(it => links.trap_behind(it.slip))
      }
    }
  }
}

test "a let is judged as a λ is, with its in for a dot" {
  for answer in ["let x = y in x z", "let y = y in y z"] {
    expect found("let x = x in x z", "y", answer) == []
  }

  expect found("let x = x in x z", "y", "let x = y in y z") == [(:replaced_bound(:let, "x"), [1])]
  expect found("x (let x = y in x x)", "z", "z (let x = y in x z)")
    == [(:replaced_late(:let, "x"), [3])]
  expect found("(λx. x) (let x = y in x)", "z", "(λx. x) (let x = y in z)")
    == [(:replaced_bound(:let, "x"), [2])]
  expect found("let y = y in x y", "y", "let y = y in y y") == [(:captured(:let, "y"), [1])]
  expect found("let y = y in x y", "y", "let z = y in y y") == [(:left_behind(:let, "y", "z"), [2])]
  expect found("let z = y in z x", "y", "(let z = y in z) y") == [(:closed_early(:let, "z"), [])]
  expect found("let x = y in x x", "f y", "(let x = y in x) (f y)")
    == [(:closed_early(:let, "x"), [])]
  expect found("x y", "let z = y in z", "let z = y in z y") == [(:ran_on(:let, "z"), [])]
}

test "a free x that's left in the definition of a let x has taken it as recursive" {
  left = Slip.missed_in_definition("x")
  expect found("let x = x in x z", "y", "let x = x in x z") == [(left, [0])]
  expect found("let x = x in x z", "y", "let w = x in w z") == [(left, [0])]
  expect found("let x = λz. let y = z in x in x", "f", "let x = λz. let y = z in x in x")
    == [(left, [1])]

  // Anywhere else it was just missed.
  expect found("let z = x in z", "y", "let z = x in z") == [(:missed("x"), [0])]
  expect found("(let x = x in x) x", "y", "(let x = y in x) x") == [(:missed("x"), [2])]
  expect found("let x = x in x", "x", "let x = x in z") == [(:wrong_name("x", "z"), [1])]
}

test "a let's new name in its own definition has taken it as recursive, whoever owns the use" {
  for (body, answer, name, new_name, use) in [
    ("let y = y in x y", "let z = z in y z", "y", "z", 0),
    ("let x = x in x", "let z = z in z", "x", "z", 0),
    ("λz. let z = z in z", "λz. let w = w in w", "z", "w", 0),
    ("λx. let x = x in x", "λx. let y = y in y", "x", "y", 0),
    ("let z = λz. z in z", "let w = λz. w in w", "z", "w", 0),
    ("let y = z x in y", "let w = z w in w", "y", "w", 1),
  ] {
    expect found(body, "y", answer) == [(:renamed_in_definition(name, new_name), [use])]
  }

  expect found("x", "let y = y in y", "let z = z in z") == [(:renamed_in_definition("y", "z"), [0])]

  // The use may have that name for another reason.
  expect found("λy. let y = y in x y", "y", "λz. let z = z in y z") == []
  expect found("λy. let y = x in y", "y", "λz. let z = z in z") == [(:captured(:lambda, "z"), [0])]
  expect found("let y = y in x y", "y", "let z = w in y z") == [(:renamed_free("y", "w"), [0])]
}

test "a let isn't an applied λ, and its in can't move" {
  expect found("let x = x in x z", "y", "(λx. x z) y") == [(:unrecognized, [])]
  expect found("let x = x in x z", "y", "let x = y x in z") == [(:unrecognized, [])]
  expect found("(λz. z z) x", "y", "let z = y in z z") == [(:unrecognized, [])]
}

test "other mistakes aren't blamed on the four traps" {
  expect found("x (λx. x) x", "f y", "f y (λx. x) x") == [(:missed("x"), [3])]
  expect found("λy. x y", "y", "λy. z y") == [(:renamed_free("y", "z"), [0])]
  expect found("λy. x y", "z", "λy. z w") == [(:wrong_name("y", "w"), [1])]
  expect found("λy. x y", "z", "λy. y y") == [(:wrong_name("z", "y"), [0])]
  expect found("f x", "y z", "f y z") == [(:regrouped, [])]
  expect found("x y", "λz. z", "λz. z y") == [(:ran_on(:lambda, "z"), [])]
  expect found("λy. x y", "z", "z") == [(:unrecognized, [])]
  expect found("λx. z x", "f y", "λx. z f y") == [(:unrecognized, [])]
}

test "two mistakes in one answer are both found" {
  expect found("λy. x (λx. x)", "y", "λy. y (λx. y)")
    == [(:captured(:lambda, "y"), [0]), (:replaced_bound(:lambda, "x"), [1])]
}

test "a careless answer is blamed on capture and nothing else" (body: Sample, filler: Sample) {
  task = Substitution { body: body.term(), name: "x", replacement: filler.term() }
  findings = diagnose(task, task.careless_result())
  expect findings.is_empty() == not task.risks_capture()
  expect findings.all(finding => trap_behind(finding.slip) == some(:capture))
}

test "the walk finds no fault with just those answers that are right" {
  size = each(1..=4)
  replacement = parse(each("y", "x", "λy. x"))
  for body in terms_of_size(size) {
    task = Substitution { body, name: "x", replacement }
    for answer in terms_of_size(size) + terms_of_size(size + 1) {
      expect (compare_uses(task, answer) == some([])) == are_equivalent(answer, task.result())
    }
  }
}

test "any answer at all is marked, and only uses that it has are blamed" {
  set_time_limit(120s)
  replacement = parse(each("y", "x y", "λy. x"))
  answers = terms_of_size(each(1..=6))
  for body in terms_of_size(each(1..=4)) {
    task = Substitution { body, name: "x", replacement }
    for answer in answers {
      blamed = diagnose(task, answer).flat_map(finding => finding.uses)
      expect Set.of(blamed).size == blamed.size
      expect blamed.all(use => 0 <= use < Line.of(answer).uses.size)
    }
  }
}
