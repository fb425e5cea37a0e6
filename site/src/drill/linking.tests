// Drawing arrows, and having them checked.
import test_tabs { css }
import ./helpers {
  address_of, heading, link_by_keys, link_of, note_titles, notes, open_on, open_sized,
}

with test_tabs

const term = "x (λx. x (λx. x) x)"

test "pressing binders links each use in turn" {
  tab = open_on(term, "y")
  expect heading(tab) == "Which binder owns the first x?"
  for target in ["Free", "the first λx", "the second λx"] { tab.click(target) }
  expect heading(tab) == "Which binder owns the fourth x?"
  expect tab.is_visible("3 of 4 linked") and tab.is_disabled("Check arrows")
  expect link_of(tab, "the first x") == "free"
  expect link_of(tab, "the third x") == "linked to the second λx"
  tab.click("the first λx")
  tab.click("Check arrows")
  expect heading(tab) == "Every arrow is right" and note_titles(tab) == []
}

test "each wrong arrow is drawn and explained" {
  tab = open_on(term, "y")
  link_by_keys(tab, "111f")
  tab.press("enter")
  expect heading(tab) == "1 of 4 right"
  expect note_titles(tab) == ["Free name captured", "Shadowing overlooked", "Scope ended too soon"]
  expect notes(tab) == [
    "You linked the first x to the first λx, but it’s outside that binder’s scope. No λx encloses it, so it’s free.",
    "You linked the third x to the first λx, but the second λx is nearer and hides it. The innermost binder of a name wins.",
    "You marked the fourth x free, but the first λx still owns it. That binder’s scope runs on until the parentheses around it close.",
  ]
  expect tab.count(css("#round .wire.wrong")) == 3 and tab.count(css("#round .wire")) == 7
}

test "a second arrow from a use replaces the first, and Clear removes them all" {
  tab = open_on(term, "y")
  link_by_keys(tab, "f12f")
  tab.click("the fourth x")
  tab.click("the first λx")
  expect link_of(tab, "the fourth x") == "linked to the first λx"
  tab.click("the second λx")
  expect link_of(tab, "the fourth x") == "linked to the first λx"
  expect tab.count(css("#round .wire")) == 4
  tab.click("Clear")
  expect tab.count(css("#round .wire")) == 0 and heading(tab) == "Which binder owns the first x?"
}

test "the arrow keys go round the uses, and a digit with no binder does nothing" {
  tab = open_on(term, "y")
  tab.press("left")
  expect heading(tab) == "Which binder owns the fourth x?"
  link_by_keys(tab, "32")
  expect link_of(tab, "the fourth x") == "linked to the second λx"
  tab.press("right")
  expect heading(tab) == "Which binder owns the second x?"
}

test "a use can be dragged to a binder or to the rail" {
  tab = open_on(term, "y")
  tab.drag("the third x", "the second λx")
  expect link_of(tab, "the third x") == "linked to the second λx"
  expect heading(tab) == "Which binder owns the fourth x?"
  tab.drag("the first x", "Free")
  expect link_of(tab, "the first x") == "free"
  tab.drag("the second x", "the fourth x")
  expect tab.is_visible("2 of 4 linked") and tab.count(css(".loose")) == 0
}

test "a use that's dropped on a binder's digit is linked to that binder" {
  tab = open_on("λy. x y", "y")
  tab.hover("the y")
  tab.pointer_down()
  tab.point_at(css(".key"), 3.0, 9.0)
  tab.pointer_up()
  expect link_of(tab, "the y") == "linked to the λy"
}

// A test can't hold the right button down, so this shows that its press starts no drag.
test "the right mouse button doesn't pick a use up" {
  tab = open_on("λy. x y", "y")
  tab.right_click("the y")
  tab.hover("the λy")
  expect tab.count(css(".loose")) == 0 and tab.is_visible("0 of 2 linked")
  expect heading(tab) == "Which binder owns the x?"
}

test "a press becomes a drag once it has moved over ten pixels, and then stays one" {
  tab = open_sized(address_of("λy. x y", "y"), 1200, 900)
  box = tab.bounding_box("the y")
  (x, y) = (box.width / 2.0, box.height / 2.0)
  tab.point_at("the y", x, y)
  tab.pointer_down()
  for (leftward, loose_arrows) in [(9.0, 0), (12.0, 1), (0.0, 1)] {
    tab.point_at("the y", x - leftward, y)
    expect tab.count(css(".loose")) == loose_arrows
  }

  tab.pointer_up()
  expect tab.count(css(".loose")) == 0 and tab.is_visible("0 of 2 linked")
  expect heading(tab) == "Which binder owns the y?"
}

test "a drag can leave the term, and ends wherever it's let go" {
  tab = open_on("λy. x y", "y")
  tab.hover("the y")
  tab.pointer_down()
  tab.point_at(css("h1"), 5.0, 5.0)
  expect tab.count(css(".loose")) == 1
  tab.pointer_up()
  expect tab.count(css(".loose")) == 0 and tab.is_visible("0 of 2 linked")
}

test "a drag that's interrupted draws nothing" {
  tab = open_sized(address_of(term, "y"), 1280, 800, has_touch: true)
  tab.finger_down("the second x", 10.0, 10.0)
  tab.finger_move("the first λx", 20.0, 20.0)
  expect tab.count(css(".loose")) == 1 and tab.count(css(".aimed-at")) == 1
  tab.cancel_touch()
  expect tab.count(css(".loose")) == 0 and tab.is_visible("0 of 4 linked")
  tab.tap("the first λx")
  expect link_of(tab, "the second x") == "linked to the first λx"
}

test "keys that are typed on the other screen draw no arrows" {
  tab = open_on(term, "y")
  tab.click("Your own term")
  link_by_keys(tab, "f1")
  tab.click("Drill")
  expect tab.is_visible("0 of 4 linked")
}

test "an arrow that's wrong in some other way is explained, and is blamed on no trap" {
  tab = open_on("λy. λx. (λx. x) x y", "z")
  link_by_keys(tab, "133")
  tab.click("Check arrows")
  expect note_titles(tab) == ["A different name", "Out of scope", "A different name"]
  expect notes(tab)[..2] == [
    "You linked the first x to the λy, but only a λx can own it.",
    "You linked the second x to the second λx, but it’s outside that binder’s scope. It belongs to the first λx.",
  ]
  expect tab.count(css(".marks li")) == 0
}

test "a scope's box holds its body, and nothing after it" {
  tab = open_on("(λa. a b) c", "y")
  link_by_keys(tab, "1ff")
  tab.click("Check arrows")
  scope = tab.bounding_box(css("#round .scope"))
  is_inside =
    ["a", "b", "c"].map(name => scope.overlaps(tab.bounding_box(css("#round .cell", text: name))))
  expect is_inside == [true, true, false]
}

test "a wrong arrow is drawn where she put it" {
  tab = open_on("λx. λx. x y x", "y")
  link_by_keys(tab, "1ff")
  tab.click("Check arrows")
  expect tab.count(css(".wire.wrong[data-hue='0'] polygon")) == 1
  expect tab.count(css(".wire.wrong circle")) == 1
  expect notes(tab)[1].ends_with("scope runs on to the end of the term.")
}

test "Enter on a use selects it" {
  tab = open_on(term, "y")
  tab.press_in("the third x", "enter")
  expect heading(tab) == "Which binder owns the third x?"
}

test "once every use is linked, the arrow keys start again from either end" {
  (key, use) = each(("right", "first"), ("left", "fourth"))
  tab = open_on(term, "y")
  link_by_keys(tab, "f121")
  tab.press(key)
  expect heading(tab) == "Which binder owns the {use} x?"
}

test "the ninth binder has a key too" {
  tab = open_on("λabcdefghi. i a", "y")
  link_by_keys(tab, "91")
  tab.click("Check arrows")
  expect heading(tab) == "Every arrow is right"
}

test "later uses are asked about as the seventh x and the 12th x" {
  tab = open_on("λx. x x x x x x x x x x x x", "y")
  link_by_keys(tab, "111111")
  expect heading(tab) == "Which binder owns the seventh x?"
  link_by_keys(tab, "11111")
  expect heading(tab) == "Which binder owns the 12th x?"
}
