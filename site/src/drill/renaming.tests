// What follows a slip in a renaming.
import test_tabs { BrowserTab, css }
import ../rules/line { text_of }
import ../rules/students { RenamingHabit }
import ../rules/trap { Trap }
import ./helpers { answer, note_titles, open_on, problem_shown }

with test_tabs

// Opens term[x := replacement] with an empty record, and answers it.
fn answered(term: Str, replacement: Str, text: Str) -> BrowserTab {
  tab = open_on(term, replacement)
  tab.click("Arrows first")
  answer(tab, text)
  tab
}

test "a use that's left behind brings terms that need a renaming" {
  tab = answered("λy. x y y", "y", "λz. y z y")
  expect note_titles(tab) == ["Scope ended too soon"]
  tab.click("Skip")
  expect tab.texts(css(".badge")) == ["Set for your slip: Scope ended too soon"]
  expect problem_shown(tab).traps == [Trap.scope, :capture]
}

test "a renaming that passes an inner λ brings terms that need a renaming" {
  tab = answered("λy. x y (λy. y)", "y", "λz. y z (λy. z)")
  expect note_titles(tab) == ["Shadowing overlooked"]
  tab.click("Skip")
  expect tab.texts(css(".badge")) == ["Set for your slip: Shadowing overlooked"]
  expect problem_shown(tab).traps == [Trap.shadowing, :capture]
}

// The ways to get another term without solving this one.
type Route = skip | show_me | reload | try_one

fn go_on(tab: BrowserTab, route: Route, trap: Trap) {
  match route {
    :skip => tab.click("Skip")
    :show_me => {
      tab.click("Show me")
      tab.click("Next term")
    }
    :reload => tab.visit("/")
    :try_one => tab.click("Try one: {trap.title}")
  }
}

test "however she renames badly and however she goes on, the next term catches her again" {
  set_time_limit(120s)
  habit = each(RenamingHabit.all)
  tab = open_on("λy. x y y (λy. y)", "y")
  tab.click("Arrows first")
  for route in Route.all[..] + Route.all {
    answer(tab, text_of(habit.answer(problem_shown(tab).task)))
    expect note_titles(tab) == [habit.trap.title]
    go_on(tab, route, habit.trap)
  }
}
