// Doing a term again once it's finished.
import test_tabs { BrowserTab, css, open_tab }
import ../rules/line { text_of }
import ../rules/problem { invites_slip_in_renaming }
import ../rules/trap { Trap }
import ./helpers {
  answer, drill_own, heading, link_by_keys, marks, note_titles, open_on, open_without_arrows,
  pass_links, problem_shown, solve, standings,
}

with test_tabs

const not_counted = "Only your first go at a term can count as clean in your record."

fn show_and_repeat(tab: BrowserTab) {
  tab.click("Show me")
  tab.click("Do it again")
}

test "her own term comes back at the arrows, with its address, and the keys work at once" {
  tab = open_tab("/")
  drill_own(tab, "λy. x y", "y")
  (address, first_screen) = (tab.address(), tab.screen())
  expect address.contains("term=")
  always(
    () => tab.address() == address,
    () => {
      pass_links(tab, "f1")
      answer(tab, "λz. y z")
      tab.click("Do it again")
      expect tab.is_visible("0 of 2 linked") and heading(tab) == "Which binder owns the x?"
      expect tab.screen() == first_screen and tab.count(css("#round .wire")) == 0
      link_by_keys(tab, "f1")
      tab.click("Check arrows")
      expect heading(tab) == "Every arrow is right"
      tab.click("Now substitute")
      expect tab.value("Your answer") == ""
      answer(tab, "λw. y w")
      expect heading(tab) == "Right, with no slips"
    },
  )
}

test "a term that the page set comes back letter for letter, as often as she likes" {
  tab = open_without_arrows("/")
  (question, first_screen) = (tab.texts(css(".question")), tab.screen())
  for _ in 0..3 {
    tab.click("Show me")
    expect tab.count(css(".worked")) == 1
    tab.click("Do it again")
    expect tab.texts(css(".question")) == question and tab.screen() == first_screen
    expect tab.value("Your answer") == "" and tab.is_focused("Your answer")
    expect tab.count(css(".worked")) == 0 and not tab.address().contains("term")
    expect standings(tab) == List.filled(4, "Not tried yet")
    expect tab.stored(:local, "progress") is none
  }
}

test "a slip that she makes again is recorded again, and steers the next term" {
  tab = open_without_arrows("/")
  drill_own(tab, "λy. x y", "y")
  answer(tab, "λy. y y")
  (note, record) = (tab.texts(css(".note")), tab.stored(:local, "progress"))
  show_and_repeat(tab)
  expect note_titles(tab) == [] and tab.count(css("#round figure")) == 0
  expect tab.value("Your answer") == "" and tab.count(css(".badge")) == 0
  expect marks(tab, :capture) == ["slip"] and tab.stored(:local, "progress") == record

  answer(tab, "λy. y y")
  expect note_titles(tab) == ["Free name captured"] and tab.texts(css(".note")) == note
  expect marks(tab, :capture) == ["slip", "slip"]
  expect standings(tab)[2] == "2 clean terms to put it right"
  tab.click("Skip")
  expect tab.texts(css(".badge")) == ["Set for your slip: Free name captured"]
  expect problem_shown(tab).traps == [Trap.capture]
}

test "a wrong arrow gets its note and its mark on each go" {
  tab = open_on("λy. x y", "y")
  for goes in 1..=2 {
    link_by_keys(tab, "ff")
    tab.click("Check arrows")
    expect note_titles(tab) == ["Scope ended too soon"]
    tab.click("Now substitute")
    show_and_repeat(tab)
    expect note_titles(tab) == [] and marks(tab, :scope) == List.filled(goes, "slip")
  }
}

test "a slip in a renaming on a second go brings terms that need one" {
  tab = open_without_arrows("/")
  drill_own(tab, "let y = y in x y", "y")
  show_and_repeat(tab)
  answer(tab, "let z = z in y z")
  expect note_titles(tab) == ["Let taken as recursive"]
  tab.click("Skip")
  expect invites_slip_in_renaming(problem_shown(tab).task, :recursion)
}

test "it's offered only at the end of a term, where Enter still moves on" {
  tab = open_on("λy. x y", "y")
  expect not tab.is_visible("Do it again")
  link_by_keys(tab, "f1")
  tab.click("Check arrows")
  expect not tab.is_visible("Do it again")
  tab.click("Now substitute")
  tab.click("Arrows first")
  answer(tab, "λy. y y")
  expect not tab.is_visible("Do it again")
  tab.click("Show me")
  expect tab.is_visible("Do it again") and tab.is_focused("Next term")
  tab.press("enter")
  expect tab.texts(css(".badge")) == ["Set for your slip: Free name captured"]

  tab.click("Show me")
  tab.click("Arrows first")
  tab.click("Do it again")
  expect tab.texts(css(".count")).join("").starts_with("0 of ")
  tab.press("f")
  expect tab.texts(css(".count")).join("").starts_with("1 of ")
}

test "it can be pressed from the keyboard, and clears a typing mistake too" {
  tab = open_without_arrows("/")
  answer(tab, "(")
  expect tab.count(css(".fault")) == 1
  tab.click("Show me")
  for key in ["shift+tab", each("enter", "space")] { tab.press(key) }
  expect tab.count(css(".fault")) == 0
  tab.press("z")
  expect tab.value("Your answer") == "z"
}

test "doing a term again never puts a slip right, but the next new term counts" {
  (slip, trap): (Str, Trap) = each(("λy. y y y", :capture), ("λz. y z y", :scope))
  was_solved = each(false, true)
  tab = open_without_arrows("/")
  drill_own(tab, "λy. x y y", "y")
  answer(tab, slip)
  tab.click("Skip")
  right_answer = text_of(problem_shown(tab).answer)
  if was_solved { answer(tab, right_answer) } else { tab.click("Show me") }
  expect not tab.is_visible(not_counted)

  record = tab.stored(:local, "progress")
  for _ in 0..2 {
    tab.click("Do it again")
    expect tab.texts(css(".badge")) == ["Set for your slip: {trap.title}"]
    answer(tab, right_answer)
    expect heading(tab) == "Right, with no slips" and tab.is_visible(not_counted)
    expect tab.stored(:local, "progress") == record
  }

  tab.click("Next term")
  solve(tab)
  expect standings(tab)[Int(trap)]
    == if was_solved { "Solid" } else { "1 clean term to put it right" }
}

test "both buttons and the line on the next term fit a phone" {
  width = each(340, 390, 600)
  tab = open_on("let x = x in x z", "y")
  tab.resize(width, 800)
  tab.click("Arrows first")
  answer(tab, "let x = x in x z")
  tab.click("Show me")
  line = css("#round footer p")
  expect tab.texts(line) == ["The next term is set for your slip: Let taken as recursive."]
  expect not tab.overflows_horizontally(css("html")) and not tab.overflows_horizontally(line)
  for button in ["Do it again", "Next term"] {
    expect not tab.overflows_horizontally(button)
    expect not tab.bounding_box(button).overlaps(tab.bounding_box(line))
  }

  (again, next) = (tab.bounding_box("Do it again"), tab.bounding_box("Next term"))
  expect again.y == next.y and not again.overlaps(next)
  for box in [again, next, tab.bounding_box(line)] {
    expect box.x >= 0.0 and box.x + box.width <= F64(width)
    expect box.y >= 0.0 and box.y + box.height <= 800.0
  }
}
