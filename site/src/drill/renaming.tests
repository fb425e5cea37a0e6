// What follows a slip in a renaming.
import test_tabs { BrowserTab, css }
import ../rules/line { text_of }
import ../rules/students { Habit, RenamingHabit }
import ../rules/trap { Trap }
import ./helpers {
  address_of, answer, answered, marks, note_titles, notes, open_on, open_without_arrows, pass_links,
  problem_shown, solve, solve_all, standings,
}

with test_tabs

// Has each student who renames badly at this trap answer the term that's shown.
fn expect_a_renaming_for(tab: BrowserTab, trap: Trap) {
  problem = problem_shown(tab)
  expect problem.traps == Trap.all.filter(it => it == trap or it is :capture)
  for habit in RenamingHabit.all.filter(habit => habit.trap == trap) {
    answer(tab, text_of(habit.answer(problem.task)))
    expect note_titles(tab) == [trap.title]
  }
}

test "a use that's left behind brings terms that need a renaming" {
  set_time_limit(120s)
  tab = answered("λy. x y y", "y", "λz. y z y")
  expect note_titles(tab) == ["Scope ended too soon"]
  for _ in 0..10 {
    tab.click("Skip")
    expect tab.texts(css(".badge")) == ["Set for your slip: Scope ended too soon"]
    expect_a_renaming_for(tab, :scope)
  }

  tab.reload()
  expect_a_renaming_for(tab, :scope)
  tab.click("Try one: Scope ended too soon")
  expect_a_renaming_for(tab, :scope)
}

test "a renaming that passes an inner λ brings terms that need a renaming" {
  set_time_limit(120s)
  tab = answered("λy. x y (λy. y)", "y", "λz. y z (λy. z)")
  expect note_titles(tab) == ["Shadowing overlooked"]
  for _ in 0..5 {
    tab.click("Skip")
    expect tab.texts(css(".badge")) == ["Set for your slip: Shadowing overlooked"]
    expect_a_renaming_for(tab, :shadowing)
    answer(tab, text_of(Habit.ignores_shadows.answer(problem_shown(tab).task)))
    expect notes(tab).join("").starts_with("You replaced a use of")
  }
}

test "a let's new name in its definition brings lets that need a renaming, until two are clean" {
  set_time_limit(120s)
  tab = answered("let y = y in x y", "y", "let z = z in y z")
  expect note_titles(tab) == ["Let taken as recursive"]
  expect notes(tab) == [
    "You renamed let y to let z, and with it a use of y in its own definition. A let owns only what follows its in, so its renaming starts there.",
  ]
  for _ in 0..10 {
    tab.click("Skip")
    expect tab.texts(css(".badge")) == ["Set for your slip: Let taken as recursive"]
    expect_a_renaming_for(tab, :recursion)
    answer(tab, text_of(Habit.takes_let_as_recursive.answer(problem_shown(tab).task)))
    expect notes(tab).join("").starts_with("You left a free")
  }

  tab.reload()
  expect_a_renaming_for(tab, :recursion)
  tab.click("Try one: Let taken as recursive")
  expect_a_renaming_for(tab, :recursion)
  tab.click("Skip")
  solve_all(tab, [[:capture, :recursion], [:capture, :recursion], [:shadowing]])
  tab.click("Try one: Let taken as recursive")
  expect problem_shown(tab).traps == [Trap.recursion]
}

test "the terms that follow go by the kind of slip" {
  (term, replacement, text, title, next): (Str, Str, Str, Str, List<Trap>) = each(
    ("x (λx. x x)", "z", "z (λx. x z)", "Scope ended too soon", [:scope]),
    ("λy. x y y", "y", "(λz. y) z z", "Scope ended too soon", [:scope]),
    ("λy. x y z", "y", "λz. y z z", "Free name captured", [:capture]),
    ("λz. λy. x z y", "y", "λz. λz. y z z", "Shadowing overlooked", [:shadowing, :capture]),
  )
  tab = answered(term, replacement, text)
  expect note_titles(tab) == [title]
  tab.click("Skip")
  solve_all(tab, [next, next])
  expect tab.count(css(".badge")) == 0
}

test "a further slip of the ordinary kind starts the two renamings over" {
  tab = answered("λy. x y y", "y", "λz. y z y")
  tab.click("Skip")
  solve(tab)
  expect standings(tab)
    == ["Not tried yet", "1 clean term to put it right", "Going well", "Not tried yet"]
  tab.visit(address_of("x (λx. x x)", "z"))
  answer(tab, "z (λx. x z)")
  expect standings(tab)[1] == "2 clean terms to put it right"
  tab.click("Skip")
  solve_all(tab, [[:scope, :capture], [:scope, :capture]])
  expect marks(tab, :scope) == ["slip", "clean", "slip", "clean", "clean"]
  expect marks(tab, :capture) == ["clean", "clean", "clean"] and marks(tab, :shadowing) == []
  tab.click("Try one: Scope ended too soon")
  expect problem_shown(tab).traps == [Trap.scope]
}

test "a slip in a renaming after another slip at that trap adds no mark, and keeps the trap's place" {
  tab = open_on("λy. x y y (λx. x)", "y")
  pass_links(tab, "f1f2")
  answer(tab, "λz. y z z (λx. y)")
  answer(tab, "λz. y z y (λx. x)")
  expect marks(tab, :scope) == ["slip"]
  tab.click("Arrows first")
  tab.click("Skip")
  solve_all(tab, [[:shadowing], [:shadowing], [:scope, :capture], [:scope, :capture]])
}

test "an ordinary term that was open in another tab doesn't put a slip in a renaming right" {
  first = open_without_arrows("/")
  first.click("Try one: Scope ended too soon")
  answer(open_on("λy. x y y", "y"), "λz. y z y")
  solve_all(first, [[:scope]])
  expect marks(first, :scope) == ["slip", "clean"]
  expect standings(first)[1] == "2 clean terms to put it right"
  solve_all(first, [[:scope, :capture], [:scope, :capture], [:shadowing]])
}

// The ways to get another term without solving this one.
type Route = skip | show_me | reload | try_one

fn go_on(tab: BrowserTab, route: Route, trap: Trap) {
  match route {
    :skip => tab.click("Skip")
    :show_me => {
      tab.click("Show me")
      tab.click("Next term")
    }
    :reload => tab.visit("/")
    :try_one => tab.click("Try one: {trap.title}")
  }
}

test "however she renames badly and however she goes on, the next term catches her again" {
  set_time_limit(120s)
  habit = each(RenamingHabit.all)
  term = if habit.trap is :recursion { "let y = y in x y" } else { "λy. x y y (λy. y)" }
  tab = open_without_arrows(address_of(term, "y"))
  for route in Route.all[..] + Route.all {
    answer(tab, text_of(habit.answer(problem_shown(tab).task)))
    expect note_titles(tab) == [habit.trap.title]
    go_on(tab, route, habit.trap)
  }
}
