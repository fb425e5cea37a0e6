// A tap on a use only selects it, though a finger is seldom quite still.
import test_tabs { BrowserTab, css, open_blank_tab }
import ./helpers { address_of, heading }

with test_tabs

fn open_by_touch(term: Str, width: Int, height: Int) -> BrowserTab {
  tab = open_blank_tab()
  tab.add_touch_screen()
  tab.resize(width, height)
  tab.visit(address_of(term, "y"))
  tab
}

// `at` is the point that's touched, as fractions of the use's width and height. The slide is in
// pixels across the screen, whatever the term does meanwhile.
fn tap_and_slide(tab: BrowserTab, use: Str, at: (F64, F64), slide: (F64, F64)) {
  (box, page) = (tab.bounding_box(use), tab.bounding_box(css("main")))
  (x, y) = (at.0 * box.width, at.1 * box.height)
  tab.finger_down(use, x, y)
  tab.finger_move(css("main"), box.x + x + slide.0 - page.x, box.y + y + slide.1 - page.y)
  tab.finger_up()
}

test "on a narrow screen, a tap that slides selects a use and keeps its arrow" {
  (width, height) = each((320, 568), (327, 582))
  tab = open_by_touch("(λx. (λx. x) x) (x y)", width, height)
  tab.tap("the second λx")
  tap_and_slide(tab, "the first x", (0.5, 0.5), (each(1.0, 3.0), 0.0))
  expect heading(tab) == "Which binder owns the first x?"
  expect tab.attribute("the first x", "aria-description") == some("linked to the second λx")

  tab.tap("the second x")
  tab.tap("the first λx")
  for use in ["the third x", "the y"] {
    tab.finger_down(use, 8.0, 10.0)
    tab.finger_move("Free", 150.0, 10.0)
    tab.finger_up()
  }

  tab.tap("Check arrows")
  expect heading(tab) == "Every arrow is right"
}
