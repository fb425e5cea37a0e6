// The cards, and what does and doesn't change the record.
import test_tabs { BrowserTab, css, open_tab }
import ../rules/line { Line, text_of }
import ../rules/owner { Owner, owners_in }
import ../rules/problem { Problem }
import ./helpers {
  answer, answered, heading, link_by_keys, marks, open_on, open_without_arrows, pass_links,
  problem_shown, standings,
}

with test_tabs

// Asks for a term that tests capture, and reads it before going on to its arrows.
fn open_set_term() -> (BrowserTab, Problem) {
  tab = open_tab("/")
  tab.click("Try one: Free name captured")
  tab.click("Arrows first")
  problem = problem_shown(tab)
  tab.click("Arrows first")
  (tab, problem)
}

fn keys_for(arrows: [Owner]) -> Text {
  arrows.map(arrow => if arrow is :binder(index) { "{index + 1}" } else { "f" }).join("")
}

// These arrows are right, except that one goes to a λ of some other name.
fn keys_with_a_misfit(problem: Problem) -> Text {
  line = Line.of(problem.task.body)
  misfit =
    line.uses.find_where(use => use.name != line.binders[0].name) else panic("a term has two names")
  var arrows = owners_in(line)
  arrows[misfit] = :binder(0)
  keys_for(arrows)
}

test "the scope card says that an in can end a scope" {
  expect open_tab("/").texts(css("[data-trap=scope] > p")) == [
    "A binder’s scope runs as far right as it can: to a closing parenthesis, or to the end. Inside a let’s definition, that let’s in ends it too.",
  ]
}

test "copying out an answer that she's been shown doesn't put a slip right" {
  tab = answered("λy. x y", "y", "λy. y y")
  tab.click("Show me")
  tab.reload()
  answer(tab, "λy′. y y′")
  expect marks(tab, :capture) == ["slip"]

  tab.click("Your own term")
  result = tab.texts(css(".result .math")).join("")
  tab.click("Drill this term")
  answer(tab, result)
  expect heading(tab) == "Right, with no slips" and marks(tab, :capture) == ["slip"]
  expect tab.is_visible("Only the terms that the page sets count as clean in your record.")
  tab.click("Next term")
  expect tab.texts(css(".badge")) == ["Set for your slip: Free name captured"]
}

test "skipping and being shown the answer leave the record alone" {
  tab = open_without_arrows("/")
  tab.click("Skip")
  tab.click("Show me")
  expect standings(tab) == List.filled(4, "Not tried yet")
}

test "turning the arrows off and on again keeps those she drew, and the choice is saved" {
  tab = open_on("λy. x y", "y")
  tab.press("f")
  tab.click("Arrows first")
  expect tab.is_visible("Your answer")
  tab.click("Arrows first")
  expect tab.is_visible("1 of 2 linked")
  tab.click("Arrows first")
  tab.reload()
  expect tab.is_visible("Your answer")
}

test "turning the arrows on or off leaves the record alone" {
  tab = answered("λy. x y", "y", "λy. y y")
  record = tab.stored(:local, "progress")
  for _ in 0..2 {
    tab.click("Arrows first")
    expect tab.stored(:local, "progress") == record and marks(tab, :capture) == ["slip"]
  }
}

test "the record is forgotten only if she confirms it" {
  tab = answered("λy. x y", "y", "λy. y y")
  tab.click("Forget my record")
  tab.press("escape")
  expect marks(tab, :capture) == ["slip"]
  tab.click("Forget my record")
  tab.click("Forget it")
  expect marks(tab, :capture) == [] and standings(tab)[2] == "Not tried yet"
}

test "forgetting the record takes the badge, and leaves the term and a half-typed answer" {
  tab = answered("λy. x y", "y", "λy. y y")
  tab.click("Skip")
  expect tab.texts(css(".badge")) == ["Set for your slip: Free name captured"]
  question = tab.texts(css(".question"))
  tab.type("Your answer", "λz.")
  tab.click("Forget my record")
  tab.click("Forget it")
  expect tab.count(css(".badge")) == 0 and standings(tab) == List.filled(4, "Not tried yet")
  expect tab.texts(css(".question")) == question and tab.value("Your answer") == "λz."
}

test "two tabs add to one record" {
  (second, problem) = open_set_term()
  first = open_on("x (λx. x y x)", "y")
  pass_links(second, keys_for(owners_in(Line.of(problem.task.body))))
  pass_links(first, "f1ff")
  answer(second, text_of(problem.answer))
  for tab in [first, second] {
    expect standings(tab)
      == ["Not tried yet", "2 clean terms to put it right", "Going well", "Not tried yet"]
  }
}

test "a wrong arrow that's blamed on no trap still costs the round its clean mark" {
  (tab, problem) = open_set_term()
  pass_links(tab, keys_with_a_misfit(problem))
  answer(tab, text_of(problem.answer))
  expect heading(tab) == "That’s right" and tab.count(css(".marks li")) == 0
}

test "arrows that were never checked aren't held against her" {
  (tab, problem) = open_set_term()
  link_by_keys(tab, keys_with_a_misfit(problem))
  expect tab.is_enabled("Check arrows")
  tab.click("Arrows first")
  answer(tab, text_of(problem.answer))
  expect marks(tab, :capture) == ["clean"]
}
