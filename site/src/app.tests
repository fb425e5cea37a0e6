import test_tabs { BrowserTab, css, open_tab }
import ./drill/helpers { answer, heading, link_by_keys, note_titles, notes, open_on, pass_links }

with test_tabs

fn fits(tab: BrowserTab) -> Bool { not tab.overflows_horizontally(css("html")) }

test "the example in README.md runs as shown" {
  tab = open_tab("/?term=%CE%BBy.xy&name=x&with=y")
  for (use, owner) in [("the x", "Free"), ("the y", "the λy")] {
    expect heading(tab) == "Which binder owns {use}?"
    tab.click(owner)
  }

  tab.click("Check arrows")
  expect heading(tab) == "Every arrow is right"
  tab.click("Now substitute")
  expect tab.texts(css(".question")) == ["(λy. x y)[x := y]"]
  answer(tab, `\y. y y`)
  expect note_titles(tab) == ["Free name captured"]
  expect notes(tab) == [
    "What you put in for x has landed under λy, which now owns a name that was free. Rename that binder and its own uses first, and then substitute.",
  ]
  answer(tab, `\z. y z`)
  expect heading(tab) == "That’s right" and tab.count(css(".worked")) == 1
  tab.click("Next term")
  expect tab.texts(css(".badge")) == ["Set for your slip: Free name captured"]
}

test "every step of a large term fits a small phone" {
  tab = open_on("(λy. x (λz. z y)) (λx. x (λx. x) z)", "λf. f y")
  tab.resize(340, 700)
  expect fits(tab) and not tab.overflows_horizontally(css("#round .frame"))
  link_by_keys(tab, "ffffff")
  tab.click("Check arrows")
  expect fits(tab)
  tab.click("Now substitute")
  answer(tab, "x".repeat(150))
  expect fits(tab) and not tab.bounding_box("Type ′").overlaps(tab.bounding_box("Check answer"))
  tab.click("Show me")
  expect fits(tab)
  tab.click("Your own term")
  tab.type("with", "y".repeat(80))
  expect fits(tab)
}

test "every on-screen key is in view on a phone, and is wide enough to press" {
  tab = open_on("λx. let x = x y in x", "y")
  tab.resize(390, 800)
  tab.click("Arrows first")
  expect tab.texts(css(".keypad button")) == ["λ", ".", "(", ")", "′", "let", "=", "in"]
  for screen in ["Drill", "Your own term"] {
    tab.click(screen)
    expect fits(tab)
    for key in tab.bounding_boxes(css(".keypad button")) {
      expect key.x >= 0.0 and key.x + key.width <= 390.0 and key.y + key.height <= 800.0
      expect key.width >= 32.0
    }
  }
}

test "the four cards are laid out evenly" {
  (width, columns) = each((390, 1), (700, 2), (1000, 2), (1200, 2))
  tab = open_tab("/")
  tab.resize(width, 800)
  cards = tab.bounding_boxes(css(".cards article"))
  expect cards.size == 4 and fits(tab)
  for card in cards {
    expect cards.count(other => other.y == card.y) == columns
    expect (card.width - cards[0].width).abs() < 1.0
  }
}

test "a link with a broken term says so, and the drill goes on" {
  tab = open_on("(λy. x y", "y")
  expect tab.count(css(".alert")) == 1 and tab.is_visible("Check arrows")
  tab.click("Skip")
  expect tab.count(css(".alert")) == 0
}

test "a term with no binders can be drilled" {
  tab = open_on("x", "λy. y")
  pass_links(tab, "f")
  expect tab.texts(css(".question")) == ["x[x := λy. y]"]
  answer(tab, "λz. z")
  expect heading(tab) == "Right, with no slips"
}

test "a whole round can be played from the keyboard, and so can the next" {
  tab = open_on("λy. x y", "y")
  for key in ["f", "1", "enter", "enter", "z", ".", "y", "z", "home", "\\", "a", "delete"] {
    tab.press(key)
  }

  expect tab.value("Your answer") == "λa.yz"
  for key in ["end", "backspace", "a", "enter"] { tab.press(key) }
  expect heading(tab) == "Right, with no slips"
  tab.press("enter")
  tab.press("f")
  expect tab.texts(css(".count")).join("").starts_with("1 of ")
}

test "random clicking and typing breaks nothing" {
  set_time_limit(120s)
  open_tab("/").run_random_steps(150)
}
