// Which terms the page sets, and in what order. renaming.tests has those for a slip in a renaming.
import test_tabs { css, open_tab }
import ../rules/line { Line, text_of }
import ../rules/problem { Problem }
import ../rules/students { Habit }
import ../rules/trap { Trap }
import ../rules/working
import ./helpers {
  address_of, answer, answered, marks, note_titles, notes, open_on, open_without_arrows, pass_links,
  problem_shown, solve, solve_all, standings,
}

with test_tabs

test "a new student meets each trap twice, and then they're mixed" {
  tab = open_tab("/")
  expect standings(tab) == List.filled(4, "Not tried yet")
  tab.click("Arrows first")
  for pass in ["Going well", "Solid"] {
    for trap in [Trap.shadowing, :scope, :capture] {
      problem = problem_shown(tab)
      expect problem.traps == [trap] and not Line.of(problem.task.body).has(:let)
      solve(tab)
    }

    expect standings(tab) == [pass, pass, pass, "Not tried yet"]
  }

  for pass in ["Going well", "Solid"] {
    solve_all(tab, [[:recursion]])
    expect standings(tab) == ["Solid", "Solid", "Solid", pass]
  }

  expect problem_shown(tab).traps.size >= 2 and tab.count(css(".badge")) == 0
}

test "lets come after the first six terms, and then turn up among the others" {
  set_time_limit(120s)
  tab = open_without_arrows("/")
  var solved = List<Problem>()
  for _ in 0..48 {
    solved.push(problem_shown(tab))
    solve(tab)
  }

  expect not solved[..6].any(it => it.task.body.has_let())
  expect solved[6..8].all(it => it.traps == [Trap.recursion])
  expect solved[8..].all(it => it.traps.size >= 2)
  expect 10 <= solved[8..].count(it => it.task.body.has_let()) <= 30

  var lets_renamed = 0
  for _ in 0..40 {
    tab.click("Try one: Free name captured")
    task = problem_shown(tab).task
    binders = Line.of(task.body).binders
    lets_renamed += working.renamings(task).count(it => binders[it.binder].kind is :let)
  }

  expect lets_renamed >= 5
}

test "the other traps get lets just once the let's own has had two clean terms" {
  set_time_limit(120s)
  tab = open_without_arrows("/")
  for clean_terms in 1..=2 {
    tab.click("Try one: Let taken as recursive")
    solve(tab)
    var has_met_a_let = false
    for _ in 0..12 {
      tab.click("Skip")
      if problem_shown(tab).task.body.has_let() { has_met_a_let = true }
    }

    expect has_met_a_let == (clean_terms == 2)
  }
}

test "she can ask for a trap" {
  tab = open_without_arrows("/")
  for trap in reverse Trap.all {
    tab.click("Try one: {trap.title}")
    expect problem_shown(tab).traps == [trap] and tab.is_focused("Your answer")
  }
}

test "a term that she asks for has no badge, but counts toward putting a slip right" {
  tab = answered("λy. x y", "y", "λy. y y")
  tab.click("Try one: Free name captured")
  expect tab.count(css(".badge")) == 0
  answer(tab, text_of(problem_shown(tab).answer))
  expect standings(tab)[2] == "1 clean term to put it right"
  tab.click("Next term")
  expect tab.texts(css(".badge")) == ["Set for your slip: Free name captured"]
}

test "a capture brings terms that tempt capture, until two are clean" {
  tab = answered("λy. x y", "y", "λy. y y")
  expect standings(tab)
    == ["Not tried yet", "Not tried yet", "2 clean terms to put it right", "Not tried yet"]
  answer(tab, "λz. y z")
  expect tab.is_visible("The next term is set for your slip: Free name captured.")
  tab.click("Next term")

  answer(tab, text_of(problem_shown(tab).task.careless_result()))
  expect note_titles(tab).has("Free name captured")
  tab.click("Skip")
  for left in ["1 clean term to put it right", "Solid"] {
    expect tab.texts(css(".badge")) == ["Set for your slip: Free name captured"]
    solve_all(tab, [[:capture]])
    expect standings(tab)[2] == left
  }

  expect marks(tab, :capture) == ["slip", "slip", "clean", "clean"]
  expect problem_shown(tab).traps == [Trap.shadowing] and tab.count(css(".badge")) == 0
}

test "a free x that's left in a definition brings two terms that need no renaming" {
  tab = answered("let x = x in x z", "y", "let x = x in x z")
  expect notes(tab) == [
    "You left a free x in the definition of a let x. A let owns only what follows its in, so this use becomes y.",
  ]
  tab.click("Skip")
  for _ in 0..2 {
    expect tab.texts(css(".badge")) == ["Set for your slip: Let taken as recursive"]
    solve_all(tab, [[:recursion]])
  }

  expect standings(tab)[3] == "Solid" and tab.count(css(".badge")) == 0
}

test "a slip in the arrows steers the next term too, and outlasts a reload" {
  tab = open_on("x (λx. x y x)", "y")
  pass_links(tab, "f1ff")
  answer(tab, "y (λx. x y x)")
  expect marks(tab, :scope) == ["slip"]
  tab.visit("/")
  expect tab.texts(css(".badge")) == ["Set for your slip: Scope ended too soon"]
  tab.click("Arrows first")
  expect problem_shown(tab).traps == [Trap.scope]
}

test "the order of three slips outlasts a reload" {
  tab = open_without_arrows(address_of("λy. x (λx. x x)", "y"))
  for text in ["λz. y (λx. y y)", "λz. y (λx. x y)", "λy. y (λx. x x)"] { answer(tab, text) }
  tab.visit("/")
  solve_all(tab, [[:capture], [:capture], [:scope], [:scope], [:shadowing], [:shadowing]])
}

test "slips that one check finds are drilled capture first, then scope, shadowing and let" {
  tab = open_on("x (λx. x (λx. x) x) (let z = z in z)", "y")
  pass_links(tab, "111f33")
  tab.click("Arrows first")
  tab.click("Skip")
  for trap in [Trap.capture, :scope, :shadowing, :recursion] { solve_all(tab, [[trap], [trap]]) }
}

test "a student with one habit ends up drilled on it, and is marked down for no other" {
  set_time_limit(120s)
  habit = each(Habit.all)
  tab = open_without_arrows("/")
  for _ in 0..7 {
    answer(tab, text_of(habit.answer(problem_shown(tab).task)))
    tab.click(if tab.is_visible("Next term") { "Next term" } else { "Skip" })
  }

  expect tab.texts(css(".badge")) == ["Set for your slip: {habit.trap.title}"]
  expect problem_shown(tab).traps == [habit.trap]
  for trap in Trap.all { expect marks(tab, trap).has("slip") == (trap == habit.trap) }
}
