import test_tabs { BrowserTab, css, open_tab }
import ../rules/line { Line, text_of }
import ../rules/owner { Owner, owners_in }
import ../rules/problem { Problem }
import ../rules/students { Habit }
import ../rules/trap { Trap }
import ./helpers {
  address_of, answer, answered, heading, link_by_keys, marks, note_titles, open_on,
  open_without_arrows, pass_links, problem_shown, solve, solve_all, standings,
}

with test_tabs

// Asks for a term that tests capture, and reads it before going on to its arrows.
fn open_set_term() -> (BrowserTab, Problem) {
  tab = open_tab("/")
  tab.click("Try one: Free name captured")
  tab.click("Arrows first")
  problem = problem_shown(tab)
  tab.click("Arrows first")
  (tab, problem)
}

fn keys_for(arrows: [Owner]) -> Text {
  arrows.map(arrow => if arrow is :binder(index) { "{index + 1}" } else { "f" }).join("")
}

// These arrows are right, except that one goes to a λ of some other name.
fn keys_with_a_misfit(problem: Problem) -> Text {
  line = Line.of(problem.task.body)
  misfit =
    line.uses.find_where(use => use.name != line.binders[0].name) else panic("a term has two names")
  var arrows = owners_in(line)
  arrows[misfit] = :binder(0)
  keys_for(arrows)
}

test "a new student meets each trap twice, and then they're mixed" {
  tab = open_tab("/")
  expect standings(tab) == List.filled(4, "Not tried yet")
  tab.click("Arrows first")
  for pass in ["Going well", "Solid"] {
    for trap in [Trap.shadowing, :scope, :capture] {
      problem = problem_shown(tab)
      expect problem.traps == [trap] and not Line.of(problem.task.body).has(:let)
      solve(tab)
    }

    expect standings(tab) == [pass, pass, pass, "Not tried yet"]
  }

  for pass in ["Going well", "Solid"] {
    solve_all(tab, [[:recursion]])
    expect standings(tab) == ["Solid", "Solid", "Solid", pass]
  }

  expect problem_shown(tab).traps.size >= 2 and tab.count(css(".badge")) == 0
}

test "a capture brings terms that tempt capture, until two are clean" {
  tab = answered("λy. x y", "y", "λy. y y")
  expect standings(tab)
    == ["Not tried yet", "Not tried yet", "2 clean terms to put it right", "Not tried yet"]
  answer(tab, "λz. y z")
  expect tab.is_visible("The next term is set for your slip: Free name captured.")
  tab.click("Next term")

  answer(tab, text_of(problem_shown(tab).task.careless_result()))
  expect note_titles(tab).has("Free name captured")
  tab.click("Skip")
  for left in ["1 clean term to put it right", "Solid"] {
    expect tab.texts(css(".badge")) == ["Set for your slip: Free name captured"]
    solve_all(tab, [[:capture]])
    expect standings(tab)[2] == left
  }

  expect marks(tab, :capture) == ["slip", "slip", "clean", "clean"]
  expect problem_shown(tab).traps == [Trap.shadowing] and tab.count(css(".badge")) == 0
}

test "copying out an answer that she's been shown doesn't put a slip right" {
  tab = answered("λy. x y", "y", "λy. y y")
  tab.click("Show me")
  tab.reload()
  answer(tab, "λy′. y y′")
  expect marks(tab, :capture) == ["slip"]

  tab.click("Your own term")
  result = tab.texts(css(".result .math")).join("")
  tab.click("Drill this term")
  answer(tab, result)
  expect heading(tab) == "Right, with no slips" and marks(tab, :capture) == ["slip"]
  expect tab.is_visible("Only the terms that the page sets count as clean in your record.")
  tab.click("Next term")
  expect tab.texts(css(".badge")) == ["Set for your slip: Free name captured"]
}

test "a slip in the arrows steers the next term too, and outlasts a reload" {
  tab = open_on("x (λx. x y x)", "y")
  pass_links(tab, "f1ff")
  answer(tab, "y (λx. x y x)")
  expect marks(tab, :scope) == ["slip"]
  tab.visit("/")
  expect tab.texts(css(".badge")) == ["Set for your slip: Scope ended too soon"]
  tab.click("Arrows first")
  expect problem_shown(tab).traps == [Trap.scope]
}

test "skipping and being shown the answer leave the record alone" {
  tab = open_without_arrows("/")
  tab.click("Skip")
  tab.click("Show me")
  expect standings(tab) == List.filled(4, "Not tried yet")
}

test "she can ask for a trap" {
  tab = open_without_arrows("/")
  for trap in reverse Trap.all {
    tab.click("Try one: {trap.title}")
    expect problem_shown(tab).traps == [trap] and tab.is_focused("Your answer")
  }
}

test "turning the arrows off and on again keeps those she drew, and the choice is saved" {
  tab = open_on("λy. x y", "y")
  tab.press("f")
  tab.click("Arrows first")
  expect tab.is_visible("Your answer")
  tab.click("Arrows first")
  expect tab.is_visible("1 of 2 linked")
  tab.click("Arrows first")
  tab.reload()
  expect tab.is_visible("Your answer")
}

test "turning the arrows on or off leaves the record alone" {
  tab = answered("λy. x y", "y", "λy. y y")
  record = tab.stored(:local, "progress")
  for _ in 0..2 {
    tab.click("Arrows first")
    expect tab.stored(:local, "progress") == record and marks(tab, :capture) == ["slip"]
  }
}

test "the record is forgotten only if she confirms it" {
  tab = answered("λy. x y", "y", "λy. y y")
  tab.click("Forget my record")
  tab.press("escape")
  expect marks(tab, :capture) == ["slip"]
  tab.click("Forget my record")
  tab.click("Forget it")
  expect marks(tab, :capture) == [] and standings(tab)[2] == "Not tried yet"
}

test "two tabs add to one record" {
  (second, problem) = open_set_term()
  first = open_on("x (λx. x y x)", "y")
  pass_links(second, keys_for(owners_in(Line.of(problem.task.body))))
  pass_links(first, "f1ff")
  answer(second, text_of(problem.answer))
  for tab in [first, second] {
    expect standings(tab)
      == ["Not tried yet", "2 clean terms to put it right", "Going well", "Not tried yet"]
  }
}

test "the order of three slips outlasts a reload" {
  tab = open_without_arrows(address_of("λy. x (λx. x x)", "y"))
  for text in ["λz. y (λx. y y)", "λz. y (λx. x y)", "λy. y (λx. x x)"] { answer(tab, text) }
  tab.visit("/")
  solve_all(tab, [[:capture], [:capture], [:scope], [:scope], [:shadowing], [:shadowing]])
}

test "a record from before the previous slip was kept is still drilled to the end" {
  tab = open_without_arrows("/")
  tab.store(:local, "progress", `{"scope":{"owed":1},"capture":{"owed":1},"latest_slip":"capture"}`)
  tab.reload()
  for trap in [Trap.capture, Trap.scope] {
    expect tab.texts(css(".badge")) == ["Set for your slip: {trap.title}"]
    solve(tab)
  }

  expect tab.count(css(".badge")) == 0
}

test "a wrong arrow that's blamed on no trap still costs the round its clean mark" {
  (tab, problem) = open_set_term()
  pass_links(tab, keys_with_a_misfit(problem))
  answer(tab, text_of(problem.answer))
  expect heading(tab) == "That’s right" and tab.count(css(".marks li")) == 0
}

test "arrows that were never checked aren't held against her" {
  (tab, problem) = open_set_term()
  link_by_keys(tab, keys_with_a_misfit(problem))
  expect tab.is_enabled("Check arrows")
  tab.click("Arrows first")
  answer(tab, text_of(problem.answer))
  expect marks(tab, :capture) == ["clean"]
}

test "a student with one habit ends up drilled on it, and is marked down for no other" {
  set_time_limit(120s)
  habit = each(Habit.all)
  tab = open_without_arrows("/")
  for _ in 0..7 {
    answer(tab, text_of(habit.answer(problem_shown(tab).task)))
    tab.click(if tab.is_visible("Next term") { "Next term" } else { "Skip" })
  }

  expect tab.texts(css(".badge")) == ["Set for your slip: {habit.trap.title}"]
  expect problem_shown(tab).traps == [habit.trap]
  for trap in Trap.all { expect marks(tab, trap).has("slip") == (trap == habit.trap) }
}

test "slips that one check finds are drilled capture first, then scope, shadowing and let" {
  tab = open_on("x (λx. x (λx. x) x) (let z = z in z)", "y")
  pass_links(tab, "111f33")
  tab.click("Arrows first")
  tab.click("Skip")
  for trap in [Trap.capture, :scope, :shadowing, :recursion] { solve_all(tab, [[trap], [trap]]) }
}
