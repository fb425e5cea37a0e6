// Terms with a let, as the page draws and marks them.
import test_tabs { css, open_tab }
import ../rules/trap { Trap }
import ./helpers {
  address_of, answer, answered, heading, link_by_keys, marks, note_titles, notes, open_on,
  open_sized, open_without_arrows,
}

with test_tabs

const first_address = address_of("λx. let x = x y in x", "x", name: "y")

test "a let is numbered with the λs, and its scope is shaded without its definition" {
  tab = open_tab(first_address)
  link_by_keys(tab, "1f2")
  tab.click("Check arrows")
  expect heading(tab) == "Every arrow is right"
  [outer, inner] = tab.bounding_boxes(css("#round .scope")) else panic("there are two binders")
  uses = ["0", "free", "1"].map(
    hue => tab.bounding_boxes(css("#round .cell[data-hue='{hue}']")).last()
      else panic("it has a use")
  )
  expect uses.map(use => outer.overlaps(use)) == [true, true, true]
  expect uses.map(use => inner.overlaps(use)) == [false, false, true]

  tab.click("Now substitute")
  answer(tab, "λz. let x = z x in x")
  expect heading(tab) == "Right, with no slips"
  expect tab.texts(css("figcaption p"))[1] == "λx would capture the incoming x, so it becomes λx′."
}

test "a let can be linked to by touch on a phone" {
  tab = open_sized(first_address, 390, 800, has_touch: true)
  expect not tab.overflows_horizontally(css("html"))
  expect not tab.overflows_horizontally(css("#round .frame"))
  for target in ["the λx", "Free"] { tab.tap(target) }
  tab.finger_down("the second x", 10.0, 10.0)
  tab.finger_move("the let x", 20.0, 20.0)
  tab.finger_up()
  tab.tap("Check arrows")
  expect heading(tab) == "Every arrow is right"
}

test "the prompt and the notes on arrows call a let a let" {
  tab = open_on("let z = (let y = x in y) in (let y = z in y) y", "w")
  expect tab.is_visible("Drag it to its let, or just press the let. If nothing owns it, it’s free.")
  link_by_keys(tab, "1f123")
  tab.click("Check arrows")
  expect notes(tab) == [
    "You linked the x to the let z, but only a binder of x can own it.",
    "You marked the first y free, but the first let y still owns it. That binder’s scope runs on to the end of the definition that it’s in.",
    "You linked the second y to the first let y, but it’s outside that binder’s scope. It belongs to the second let y.",
    "You linked the third y to the second let y, but it’s outside that binder’s scope. No binder of y encloses it, so it’s free.",
  ]
}

test "the worked steps rename a let only if its body would capture" {
  (term, result, captions): (Str, Str, List<Text>) = each(
    ("let y = x in y", "let y = y in y", ["No binder is in the way, so y goes straight in."]),
    (
      "let y = y in x y",
      "let y′ = y in y y′",
      [
        "let y would capture the incoming y, so it becomes let y′.",
        "Now y can go in, and what’s free in it stays free.",
        "A name that was free is captured, and this is a different term.",
      ],
    ),
  )
  tab = open_without_arrows(address_of(term, "y"))
  tab.click("Show me")
  expect tab.texts(css(".question")) == ["({term})[x := y] = {result}"]
  expect tab.texts(css("figcaption p"))[1..] == captions
  expect tab.texts(css(".question var")).all(name => name is "x" | "y")
}

test "a let with a part missing is a typing mistake, and isn't held against her" {
  tab = open_without_arrows(address_of("let x = x in x z", "y"))
  for (text, fault) in [
    ("let x = y", "let x needs “in” after its definition."),
    ("let x in y", "A let needs “=” after its one name, as in let x = y in x"),
    ("let = y in z", "A let needs a name after it, as in let x = y in x"),
    ("let x = in y", "let x needs a definition after its “=”."),
    ("let x = y in", "let x needs a body after its “in”."),
    ("x in y", "An “in” has no “let” to match, or parentheses come between them."),
    ("let x = (y in x)", "An “in” has no “let” to match, or parentheses come between them."),
  ] {
    answer(tab, text)
    expect tab.texts(css(".fault")) == [fault]
  }

  answer(tab, "let x = y in x z")
  expect heading(tab) == "Right, with no slips" and tab.stored(:local, "progress") is none
}

test "each wrong arrow around a let is put down to its own trap" {
  (keys, trap, note): (Str, Trap, Str) = each(
    (
      "2f2",
      :recursion,
      "You linked the first x to the let x, but it’s in that let’s own definition. A let owns only what follows its in, so this use is linked to the λx.",
    ),
    (
      "1f1",
      :shadowing,
      "You linked the second x to the λx, but the let x is nearer and hides it. The innermost binder of a name wins.",
    ),
    (
      "1ff",
      :scope,
      "You marked the second x free, but the let x still owns it. That binder’s scope runs on to the end of the term.",
    ),
  )
  tab = open_tab(first_address)
  link_by_keys(tab, keys)
  tab.click("Check arrows")
  expect note_titles(tab) == [trap.title] and notes(tab) == [note]
  expect Trap.all.filter(it => marks(tab, it) == ["slip"]) == [trap]
}

test "any consistent renaming of a let is right" {
  (term, text) = each(
    ("let x = x in x z", "let x = y in x z"),
    ("let x = x in x z", "let y = y in y z"),
    ("let y = y in x y", "let z = y in y z"),
    ("let y = x in y", "let y = y in y"),
  )
  expect heading(answered(term, "y", text)) == "Right, with no slips"
}

test "each wrong answer with a let is put down to its own trap, if it has one" {
  (term, replacement, text, title) = each(
    ("let x = x in x z", "y", "let x = x in x z", "Let taken as recursive"),
    ("let x = x in x z", "y", "let x = y in y z", "Shadowing overlooked"),
    ("let x = x in x z", "y", "(λx. x z) y", "A different term"),
    ("let y = y in x y", "y", "let y = y in y y", "Free name captured"),
    ("let y = y in x y", "y", "let z = y in y y", "Scope ended too soon"),
    ("x (let x = y in x x)", "z", "z (let x = y in x z)", "Scope ended too soon"),
  )
  tab = answered(term, replacement, text)
  expect note_titles(tab) == [title]
  for trap in Trap.all { expect marks(tab, trap).has("slip") == (trap.title == title) }
}
