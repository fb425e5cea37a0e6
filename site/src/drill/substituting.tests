// Typing an answer, and having it checked.
import test_tabs { BrowserTab, css, role }
import ./helpers {
  address_of, answer, answered, heading, marks, note_titles, notes, open_on, open_without_arrows,
  pass_links, term_pictured,
}

with test_tabs

fn open_past_the_arrows() -> BrowserTab {
  tab = open_on("λy. x y (λx. x x)", "f y")
  pass_links(tab, "f122")
  tab
}

test "an answer with bound names of her own is right" {
  tab = open_past_the_arrows()
  expect tab.texts(css(".question")) == ["(λy. x y (λx. x x))[x := f y]"]
  expect tab.is_focused("Your answer")
  answer(tab, `\a. f y a (\b. b b)`)
  expect heading(tab) == "Right, with no slips"
  expect tab.texts(css(".question")) == ["(λy. x y (λx. x x))[x := f y] = λa. f y a (λb. b b)"]
  expect tab.is_visible("It’s the same term as λy′. f y y′ (λx. x x), with other bound names.")
}

test "each slip is named and pointed at, and she can try again" {
  tab = open_past_the_arrows()
  answer(tab, "λy. f y y (λx. x x)")
  expect note_titles(tab) == ["Free name captured"]
  expect tab.texts(css("#round [data-mark=wrong]")) == ["y"]
  expect term_pictured(tab, 1) == "λy. x y (λx. x x)"
  expect term_pictured(tab, 2) == "λy. f y y (λx. x x)"
  answer(tab, "λz. f y z (λx. f y (f y))")
  expect note_titles(tab) == ["Shadowing overlooked"]
  expect tab.texts(css("#round [data-mark=wrong]")) == ["f", "y", "f", "y"]
  answer(tab, "λz. f y z (λx. x (f y))")
  expect note_titles(tab) == ["Scope ended too soon"]
  answer(tab, "λz. f y z (λx. x x)")
  expect heading(tab) == "That’s right" and note_titles(tab) == []
}

test "a renaming that runs on under an inner binder of that name has overlooked shadowing" {
  tab = open_on("λy. x y (λy. y)", "y")
  pass_links(tab, "f12")
  answer(tab, "λz. y z (λy. z)")
  expect note_titles(tab) == ["Shadowing overlooked"]
  expect tab.is_visible("2 clean terms to put it right")
}

test "closing a binder early is a slip at scope, though the replacement is more than a name" {
  (term, replacement, text) = each(
    ("λx. x x x", "y z", "(λx. x x) (y z)"),
    ("(λx. x y x) x (λf. f)", "f y", "(λx. x y) (f y) (f y) (λf. f)"),
    ("(λx. x x) (λx. x x)", "y z", "(λx. x x) ((λx. x) (y z))"),
    ("let x = z in x x x", "y z", "(let x = z in x x) (y z)"),
  )
  tab = answered(term, replacement, text)
  expect note_titles(tab) == ["Scope ended too soon"] and marks(tab, :scope) == ["slip"]
}

test "closing a binder after its first item is a slip at scope, even with a second mistake" {
  (term, text, binder) = each(
    ("λx. x x", "(λx. x) (y w)", "λx"),
    ("let x = z in x x", "(let x = z in x) (y w)", "let x"),
  )
  tab = answered(term, "y z", text)
  expect note_titles(tab) == ["Scope ended too soon"] and marks(tab, :scope) == ["slip"]
  expect notes(tab)[0].contains(binder)
}

test "closing it further on, with a second mistake, is just a different term" {
  tab = answered("λx. x x x", "y z", "(λx. x x) (y w)")
  expect note_titles(tab) == ["A different term"] and tab.stored(:local, "progress") is none
}

test "dropping a use or a pair of parentheses is no slip" {
  (term, text, title) = each(
    ("λx. x x x", "λx. x x", "A different term"),
    ("λy. y x", "λw. w y z", "Check the parentheses"),
  )
  tab = answered(term, "y z", text)
  expect note_titles(tab) == [title] and tab.stored(:local, "progress") is none
}

test "a typing mistake is pointed out, and isn't held against her" {
  tab = open_past_the_arrows()
  tab.click("Check answer")
  expect tab.texts(role(:alert)) == ["Type a term first."]
  answer(tab, "λz. f y z (λx. x x")
  expect tab.texts(role(:alert)) == ["A “(” is never closed."] and note_titles(tab) == []
  tab.type("Your answer", "λz. f y z (λx. x x)")
  expect tab.count(css(".fault")) == 0
  tab.click("Check answer")
  expect heading(tab) == "Right, with no slips"
}

test "a character that can't be read is named, along with what a name may be" {
  (text, character) = each(("λα. y α", "α"), ("λy₁. y y₁", "₁"))
  tab = answered("λy. x y", "y", text)
  expect tab.texts(role(:alert)) == [
    "“{character}” can’t be read. A name is one letter from a to z, and then any digits or primes, as in x, y1 or z′.",
  ]
  expect note_titles(tab) == [] and tab.stored(:local, "progress") is none
}

test "what's in the way of a dot or an = is named, and one that's missing is asked for" {
  tab = open_without_arrows(address_of("λy. x y", "y"))
  for (text, start) in [
    ("λy,z. y", "“,” can’t be read."),
    ("let y := z in y", "“:” can’t be read."),
    ("λy, y", "A λ needs a dot"),
    ("let y <- z in y", "A let needs “=”"),
  ] {
    answer(tab, text)
    expect tab.texts(role(:alert)) is [fault] and fault.starts_with(start)
  }

  expect tab.stored(:local, "progress") is none
}

test "an on-screen key replaces what's selected, and leaves the focus in the field" {
  tab = open_without_arrows(address_of("λy. x y", "y"))
  tab.type("Your answer", "f xy z")
  for key in ["left", "left", "shift+left", "shift+left"] { tab.press(key) }
  tab.click("Type λ")
  tab.press("w")
  expect tab.value("Your answer") == "f λw z" and tab.is_focused("Your answer")
}

test "a half-typed answer outlasts a look at the other screen, but not the round" {
  tab = open_past_the_arrows()
  tab.click("Start from the term")
  tab.click("Your own term")
  tab.click("Drill")
  expect tab.value("Your answer") == "λy. x y (λx. x x)"
  tab.click("Show me")
  tab.click("Next term")
  pass_links(tab, "ffffff")
  expect tab.value("Your answer") == ""
}

test "Show me gives the right answer, and not her last wrong one" {
  tab = open_past_the_arrows()
  answer(tab, "λy. f y y (λx. x x)")
  tab.click("Show me")
  expect heading(tab) == "Here’s how it goes"
  expect tab.texts(css(".question")) == ["(λy. x y (λx. x x))[x := f y] = λy′. f y y′ (λx. x x)"]
}

test "the worked step says which λ is renamed, if there are several of its name" {
  (term, caption) = each(
    ("λy. x y", "λy would capture the incoming y, so it becomes λy′."),
    (
      "λy. y (λy. x y)",
      "The first λy would capture the incoming y, so it becomes λy′′. "
        + "The second λy would capture the incoming y, so it becomes λy′.",
    ),
  )
  tab = open_without_arrows(address_of(term, "y"))
  tab.click("Show me")
  expect tab.texts(css("figcaption p"))[1] == caption
}
