// A term that's too wide for the screen scrolls, and has to follow the selection.
import random
import test_tabs { BrowserTab, css }
import ./helpers { drill_own, heading, link_by_keys, open_sized }

with test_tabs

const long_term = "λf. λg. λx. f (g x) (λx. g (f x) y) (λy. f y x) (g y x) y"

fn drill_too_wide(term: Str) -> BrowserTab {
  tab = open_sized("/", 390, 800)
  drill_own(tab, term, "x", name: "y")
  expect tab.overflows_horizontally(css("#round .frame"))
  tab
}

fn is_in_view(tab: BrowserTab, use: Str) -> Bool {
  (box, frame) = (tab.bounding_box(use), tab.bounding_box(css("#round .frame")))
  frame.x <= box.x and box.x + box.width <= frame.x + frame.width
}

test "the uses past the edge of a phone come into view in turn" {
  tab = drill_too_wide(long_term)
  last_four = ["the third g", "the third y", "the fourth x", "the fourth y"]
  expect not last_four.any(use => is_in_view(tab, use))
  link_by_keys(tab, "f".repeat(9))
  for use in last_four {
    tab.press("f")
    expect heading(tab) == "Which binder owns {use}?" and is_in_view(tab, use)
  }

  tab.press("right")
  expect heading(tab) == "Which binder owns the first f?" and is_in_view(tab, "the first f")
}

fn selected_use(tab: BrowserTab) -> Text? {
  asked = try heading(tab).strip_prefix("Which binder owns ")
  asked.replace("?", "")
}

fn position(tab: BrowserTab) -> F64 { tab.bounding_box(css("#round .sheet")).x }

test "whichever key moves the selection, the term moves just if the use was out of view" {
  set_time_limit(120s)
  tab = drill_too_wide(long_term)
  var rng = random.new(each(0..2))
  keys = ["left", "left", "left", "right", "f", "1"]
  for _ in 0..25 {
    if rng.chance(0.4) {
      tab.scroll_by(css("#round .frame"), F64(rng.between(-200, 200)), 0.0)
    }

    (frame, was_at) = (tab.bounding_box(css("#round .frame")), position(tab))
    tab.press(keys[rng.below(keys.size)])
    use = selected_use(tab) else break
    expect is_in_view(tab, use)

    box = tab.bounding_box(use)
    used_to_start = box.x + was_at - position(tab)
    was_in_view = frame.x <= used_to_start and used_to_start + box.width <= frame.x + frame.width
    expect (position(tab) == was_at) == was_in_view
  }
}

test "the selected use is in view whenever the term is drawn afresh or cleared" {
  tab = drill_too_wide("λa1234.".repeat(9) + "b" + "y".repeat(25) + "c")
  expect is_in_view(tab, "the b")
  tab.press("left")
  for (away, back) in [("Your own term", "Drill"), ("Arrows first", "Arrows first")] {
    tab.click(away)
    tab.click(back)
    expect selected_use(tab) == some("the c") and is_in_view(tab, "the c")
  }

  tab.press("left")
  tab.press("f")
  tab.click("Clear")
  expect is_in_view(tab, "the b")
  tab.reload()
  expect is_in_view(tab, "the b")
}

// Pointing straight at something would scroll it into view first.
fn point_at_start_of(tab: BrowserTab, target: Str) {
  (box, frame) = (tab.bounding_box(target), tab.bounding_box(css("#round .frame")))
  tab.point_at(css("#round .frame"), box.x + 2.0 - frame.x, box.y + 10.0 - frame.y)
}

test "the term holds still during a drag, and follows the selection once that's over" {
  tab = drill_too_wide(long_term)
  (frame, box) = (tab.bounding_box(css("#round .frame")), tab.bounding_box("the third g"))
  tab.scroll_by(css("#round .frame"), box.x + box.width / 2.0 - frame.x - frame.width, 0.0)
  was_at = position(tab)
  point_at_start_of(tab, "the third g")
  tab.pointer_down()
  expect selected_use(tab) == some("the third g") and not is_in_view(tab, "the third g")

  (target, selected) = each(("the second y", "the third g"), ("the λy", "the third y"))
  point_at_start_of(tab, target)
  expect position(tab) == was_at
  tab.pointer_up()
  expect selected_use(tab) == some(selected) and is_in_view(tab, selected)
}
