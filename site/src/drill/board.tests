// A term that's too wide for the screen scrolls, and has to follow the selection.
import test_tabs { BrowserTab, css, open_blank_tab }
import ./helpers { heading, link_by_keys }

with test_tabs

const long_term = "λf. λg. λx. f (g x) (λx. g (f x) y) (λy. f y x) (g y x) y"

fn drill_on_a_phone(term: Str) -> BrowserTab {
  tab = open_blank_tab()
  tab.resize(390, 800)
  tab.visit("/")
  tab.click("Your own term")
  tab.type("In the term", term)
  tab.type("replace", "y")
  tab.type("with", "x")
  tab.click("Drill this term")
  expect tab.overflows_horizontally(css("#round .frame"))
  tab
}

fn is_in_view(tab: BrowserTab, use: Str) -> Bool {
  (box, frame) = (tab.bounding_box(use), tab.bounding_box(css("#round .frame")))
  frame.x <= box.x and box.x + box.width <= frame.x + frame.width
}

test "the uses past the edge of a phone come into view in turn" {
  tab = drill_on_a_phone(long_term)
  last_four = ["the third g", "the third y", "the fourth x", "the fourth y"]
  expect not last_four.any(use => is_in_view(tab, use))
  link_by_keys(tab, "f".repeat(9))
  for use in last_four {
    tab.press("f")
    expect heading(tab) == "Which binder owns {use}?" and is_in_view(tab, use)
  }

  tab.press("right")
  expect heading(tab) == "Which binder owns the first f?" and is_in_view(tab, "the first f")
}
