// On a short screen, the page's reply to each press has to be in sight.
import random
import test_tabs { BrowserTab, css }
import ./helpers { address_of, answer, heading, link_by_keys, note_titles, open_sized, pass_links }

with test_tabs

data Screen { tab: BrowserTab, height: F64 }

// Opens term[x := y] in a window of this width and height. A narrow one is a phone's.
fn Screen.new(size: (Int, Int), term: Str) -> Screen {
  tab = open_sized(address_of(term, "y"), size.0, size.1, has_touch: size.0 < 500)
  Screen { tab, height: F64(size.1) }
}

// Whether the first match is on the screen from its top to its bottom.
fn Screen.shows(self, target: Str) -> Bool {
  box = @tab.bounding_boxes(target).first() else return false
  box.y >= 0.0 and box.y + box.height <= @height
}

fn Screen.position(self) -> F64 { @tab.bounding_box(css("h1")).y }

const field = "Your answer"
const title = css(".note h3")
const picture = css("#round .stage")

test "after a wrong answer, its note's title and the field are on the screen" {
  screen = Screen(each((360, 640), (375, 553)), "λy. x y")
  tab = screen.tab
  pass_links(tab, "f1")
  tab.type(field, "λy. y y")
  by_enter = each(true, false)
  if by_enter { tab.press("enter") } else { tab.click("Check answer") }
  expect note_titles(tab) == ["Free name captured"] and screen.shows(title) and screen.shows(field)
  if by_enter { tab.press("z") }
  expect tab.value(field) == if by_enter { "λy. y yz" } else { "λy. y y" }
}

test "a wrong answer doesn't move a page that has room for its note" {
  screen = Screen((1200, 900), "λy. x y")
  pass_links(screen.tab, "f1")
  was_at = screen.position()
  answer(screen.tab, "λy. y y")
  expect screen.shows(title) and screen.shows(field) and screen.position() == was_at
}

test "checked arrows stay on the screen with their first note, and Enter goes on" {
  screen = Screen(each((390, 664), (1366, 650)), "x (λx. x x)")
  tab = screen.tab
  link_by_keys(tab, "11f")
  tab.click("Check arrows")
  expect note_titles(tab) == ["Free name captured", "Scope ended too soon"]
  expect screen.shows(picture) and screen.shows(title)
  tab.press("enter")
  expect heading(tab) == "Put y in place of each free x" and screen.shows(css(".prompt"))
  expect screen.shows(css(".question")) and screen.shows(field) and tab.is_focused(field)
}

// Whether the reply is on the screen, along with what it's about if there's room for both.
fn Screen.shows_reply(self, reply: Str, about: Str) -> Bool {
  (first, second) = (@tab.bounding_boxes(reply)[0], @tab.bounding_box(about))
  span = max(first.y + first.height, second.y + second.height) - min(first.y, second.y)
  @shows(reply) and (@shows(about) or span > @height - 1.0)
}

// Presses Enter after scrolling the page so that the focus is at the top or bottom of the screen.
fn Screen.enter_from_an_edge(self, edit rng: random.Rng) {
  focus = @tab.bounding_box(css(":focus"))
  wanted = if rng.chance(0.5) { 0.0 } else { @height - focus.height }
  @tab.scroll_by(css(":focus"), 0.0, focus.y - wanted)
  @tab.press("enter")
}

test "every reply in a round is on the screen, whatever its size and wherever it was scrolled" {
  set_time_limit(120s)
  var rng = random.new(each(0..10))
  size = (if rng.chance(0.7) { rng.between(320, 430) } else { 1000 }, rng.between(240, 700))
  (screen, prompt) = (Screen(size, "x (λx. x x) (λy. x y)"), css(".prompt"))
  tab = screen.tab

  arrows = ["f11f2", "f11ff", "1ff11"][rng.below(3)]
  link_by_keys(tab, arrows)
  screen.enter_from_an_edge(edit rng)
  expect if arrows == "f11f2" {
    screen.shows_reply(prompt, picture)
  } else {
    screen.shows_reply(title, picture)
  }

  tab.press("enter")
  expect screen.shows_reply(field, css(".question"))

  // She may send the same answer twice.
  wrong = "y (λx. y y) (λy. y y)"
  for text in ["(y", wrong, wrong, "(y", "y"] {
    tab.type(field, text)
    screen.enter_from_an_edge(edit rng)
    expect screen.shows_reply(if text == "(y" { css(".fault") } else { title }, field)
    expect tab.value(field) == text and tab.is_focused(field)
  }

  if rng.chance(0.5) { tab.type(field, "y (λx. x x) (λz. y z)") } else { tab.focus("Show me") }
  screen.enter_from_an_edge(edit rng)
  expect screen.shows_reply(prompt, css(".question")) and tab.is_focused("Next term")
}
