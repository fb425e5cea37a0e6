// A tap on a use only selects it, though a finger is seldom quite still.
import random
import test_tabs { BrowserTab, css }
import ../rules/line { Line }
import ../rules/parse { parse }
import ../wording/names { plain, use_phrase }
import ./helpers { address_of, heading, link_by_keys, link_of, open_sized }

with test_tabs

// `at` is the point that's touched, as fractions of the use's width and height. The slide is in
// pixels across the screen, whatever the term does meanwhile.
fn tap_and_slide(tab: BrowserTab, use: Str, at: (F64, F64), slide: (F64, F64)) {
  (box, page) = (tab.bounding_box(use), tab.bounding_box(css("main")))
  (x, y) = (at.0 * box.width, at.1 * box.height)
  tab.finger_down(use, x, y)
  tab.finger_move(css("main"), box.x + x + slide.0 - page.x, box.y + y + slide.1 - page.y)
  tab.finger_up()
}

test "on a narrow screen, a tap that slides selects a use and keeps its arrow" {
  set_time_limit(120s)
  (width, height) = each((320, 568), (327, 582))
  tab = open_sized(address_of("(λx. (λx. x) x) (x y)", "y"), width, height, has_touch: true)
  tab.tap("the second λx")
  tap_and_slide(tab, "the first x", (0.5, 0.5), (each(1.0, 3.0), 0.0))
  expect heading(tab) == "Which binder owns the first x?"
  expect link_of(tab, "the first x") == "linked to the second λx"

  tab.tap("the second x")
  tab.tap("the first λx")
  for use in ["the third x", "the y"] {
    tab.finger_down(use, 8.0, 10.0)
    tab.finger_move("Free", 150.0, 10.0)
    tab.finger_up()
  }

  tab.tap("Check arrows")
  expect heading(tab) == "Every arrow is right"
}

// Where the term is on the page, which needn't be scrolled to its top.
fn height_of_term(tab: BrowserTab) -> F64 {
  tab.bounding_box(css("#round .sheet")).y - tab.bounding_box(css("main")).y
}

test "at any width, a tap anywhere on a use selects it, and changes no arrow and moves nothing" {
  set_time_limit(120s)
  width = each(320, 335, 360, 412, 540, 1000)
  var rng = random.new(width)
  term = each("(λx. (λx. x) x) (x y)", "λy12. y12 (let x = y12 in x)")
  tab = open_sized(address_of(term, "y"), width, 800, has_touch: true)
  line = Line.of(parse(term))
  uses = List.filled_by(line.uses.size, index => plain(use_phrase(line, index)))

  // The first tap comes while she's asked if she's happy with her arrows.
  link_by_keys(tab, "2".repeat(uses.size))
  arrows = uses.map(use => link_of(tab, use))
  was_at = height_of_term(tab)
  for use in uses {
    at = ([0.1, 0.5, 0.9][rng.below(3)], [0.1, 0.5, 0.95][rng.below(3)])
    tap_and_slide(tab, use, at, ([-6.0, -1.0, 6.0][rng.below(3)], [-6.0, 0.0, 6.0][rng.below(3)]))
    expect uses.map(it => link_of(tab, it)) == arrows
    expect heading(tab) == "Which binder owns {use}?" and height_of_term(tab) == was_at
  }
}

test "a tap or a click at the edge of a use doesn't link it to what's beside it" {
  (at, slide) = each(((0.1, 0.5), (-6.0, 0.0)), ((0.5, 0.95), (0.0, 8.0)))
  tab = open_sized(address_of("(λx. (λx. x) x) (x y)", "y"), 360, 800, has_touch: true)
  if each(true, false) {
    tap_and_slide(tab, "the first x", at, slide)
  } else {
    box = tab.bounding_box("the first x")
    tab.point_at("the first x", at.0 * box.width, at.1 * box.height)
    tab.pointer_down()
    tab.point_at("the first x", at.0 * box.width + slide.0, at.1 * box.height + slide.1)
    tab.pointer_up()
  }

  expect tab.is_visible("0 of 4 linked") and heading(tab) == "Which binder owns the first x?"
}

test "a tap on a use's very edge selects it, though the browser aims it at the binder beside it" {
  tab = open_sized(
    address_of("y (λx. x) (let z = w in z)", "y"),
    each(320, 390),
    800,
    has_touch: true,
  )
  for use in ["the x", "the w"] {
    tap_and_slide(tab, use, (0.02, 0.5), (-1.0, 0.0))
    expect tab.is_visible("0 of 4 linked") and heading(tab) == "Which binder owns {use}?"
  }

  tab.tap("the λx")
  expect link_of(tab, "the w") == "linked to the λx"
}
