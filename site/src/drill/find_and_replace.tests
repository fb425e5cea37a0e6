// Changing the name everywhere, binders too, must not pass for a substitution.
import test_tabs { BrowserTab }
import ../rules/parse { parse }
import ../rules/shape { are_equivalent }
import ../rules/students { by_find_and_replace }
import ../rules/trap { Trap }
import ./helpers {
  address_of, answer, answered, heading, note_titles, open_without_arrows, problem_shown,
}

with test_tabs

// The page isn't sent this answer, since a slip would steer the next term.
fn falls_to_find_and_replace(tab: BrowserTab) -> Bool {
  problem = problem_shown(tab)
  are_equivalent(parse(by_find_and_replace(problem.task)), problem.answer)
}

test "find-and-replace is wrong on the terms that follow a slip" {
  set_time_limit(120s)
  tab = answered("x (λx. x)", "y", "y (λx. y)")
  expect note_titles(tab) == ["Shadowing overlooked"]
  for _ in 0..50 {
    tab.click("Skip")
    expect problem_shown(tab).traps == [Trap.shadowing] and not falls_to_find_and_replace(tab)
  }
}

test "find-and-replace is wrong on the terms from each card" {
  set_time_limit(120s)
  trap = each(Trap.all)
  tab = open_without_arrows("/")
  for _ in 0..50 {
    tab.click("Try one: {trap.title}")
    expect not falls_to_find_and_replace(tab)
  }
}

test "on a term of her own, find-and-replace is right if it's a consistent renaming" {
  tab = open_without_arrows(address_of("(λa. (λa. a) a) (c a)", "b", name: "a"))
  answer(tab, "(λb. (λb. b) b) (c b)")
  expect heading(tab) == "Right, with no slips"
}

test "on a term of her own, find-and-replace can be a capture" {
  expect note_titles(answered("(λx. x y) x", "y", "(λy. y y) y")) == ["Free name captured"]
}
