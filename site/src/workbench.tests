import test_tabs { BrowserTab, css, open_tab }
import ./drill/helpers { drill_own, term_pictured }

with test_tabs

fn open_workbench() -> BrowserTab {
  tab = open_tab("/")
  tab.click("Your own term")
  tab
}

test "a term is drawn as it's typed, and a backslash becomes λ" {
  tab = open_workbench()
  tab.type("In the term", `x (\x. x (\x. x))`)
  expect tab.value("In the term") == "x (λx. x (λx. x))"
  expect tab.name_of(css("figure:first-child .sheet"))
    == "x (λx. x (λx. x)): the first x is free, the second x is linked to the first λx, "
      + "the third x is linked to the second λx"
}

test "each arrow runs from its use to its binder, and a free use drops to the rail" {
  tab = open_workbench()
  tab.type("In the term", "λa. λb. a c")
  [arrow, drop] =
    tab.bounding_boxes(css("figure:first-child .wire path")) else panic("there are two uses")
  binder = tab.bounding_box(css("figure:first-child .cell", text: "λa."))
  bound = tab.bounding_box(css("figure:first-child .cell", text: "a"))
  free = tab.bounding_box(css("figure:first-child .cell", text: "c"))
  expect (arrow.x - (binder.x + binder.width / 2.0)).abs() < 3.0
  expect (arrow.x + arrow.width - (bound.x + bound.width / 2.0)).abs() < 3.0
  expect (drop.x - (free.x + free.width / 2.0)).abs() < 3.0 and drop.y > free.y
}

test "the keypad types at the caret" {
  tab = open_workbench()
  tab.type("In the term", "x y")
  tab.press("left")
  tab.click(css(".field:first-child button", text: "λ"))
  tab.press("z")
  tab.click(css(".field:first-child button", text: "."))
  expect tab.value("In the term") == "x λz.y"
}

test "the keys for let and in keep them apart from the names on either side" {
  tab = open_workbench()
  tab.type("In the term", "fz")
  tab.press("left")
  for key in ["let", "x", "=", "(", "let", "y", "=", "g", "in", "y", ")", "in"] {
    if key is "x" | "y" | "g" {
      tab.press(key)
    } else {
      tab.click(css(".field:first-child button", text: key))
    }
  }

  expect tab.value("In the term") == "f let x=(let y=g in y) in z"
  expect term_pictured(tab, 1) == "f (let x = let y = g in y in z)"
}

fn work(body: Str, replacement: Str) -> BrowserTab {
  tab = open_workbench()
  tab.type("In the term", body)
  tab.type("with", replacement)
  tab
}

// The uses that one picture draws attention to, among those whose owner has this color.
fn marked(tab: BrowserTab, figure: Int, hue: Str) -> List<Text> {
  tab.texts(css("figure:nth-child({figure}) [data-mark][data-hue='{hue}']"))
}

test "a substitution that needs a renaming is worked through, beside the careless one" {
  tab = work("λy. x (λx. x y) x", "f y")
  expect tab.texts(css("figcaption p")) == [
    "2 uses of x are free. The other is bound, and stays.",
    "λy would capture the incoming y, so it becomes λy′.",
    "Now f y can go in, and what’s free in it stays free.",
    "A name that was free is captured, and this is a different term.",
  ]
  expect tab.texts(css(".result")) == ["Result: λy′. f y (λx. x y′) (f y)"]
  expect [1, 2, 3, 4].map(figure => term_pictured(tab, figure)) == [
    "λy. x (λx. x y) x",
    "λy′. x (λx. x y′) x",
    "λy′. f y (λx. x y′) (f y)",
    "λy. f y (λx. x y) (f y)",
  ]
  expect marked(tab, 1, "free") == ["x", "x"] and marked(tab, 2, "free") == ["x", "x"]
  expect marked(tab, 3, "free") == ["f", "y", "f", "y"]
  expect marked(tab, 4, "0") == ["y", "y"] and marked(tab, 4, "free") == []
}

test "one that needs no renaming has two steps" {
  tab = work("x (λx. x x)", "y")
  expect tab.texts(css("figcaption h3")) == ["1. Find the free x", "2. Replace"]
  expect tab.texts(css("figcaption p")) == [
    "One use of x is free. The other 2 are bound, and stay.",
    "No binder is in the way, so y goes straight in.",
  ]
  tab.type("replace", "q")
  expect tab.is_visible("There’s no free q, so there’s nothing to replace.")
  expect tab.texts(css(".result")) == ["Result: x (λx. x x)"]
}

test "a field that can't be read says why, and nothing stale is left showing" {
  tab = work("λx", "")
  tab.type("replace", "x y")
  expect tab.texts(css(".fault")) == [
    "A λ needs a dot after its name, as in λx. x",
    "That has to be one name, such as x, y1 or z′.",
    "Type a term first.",
  ]
  expect tab.count(css(".sheet")) == 0 and tab.count(css(".result")) == 0
}

test "the largest terms are drawn, but not worked through" {
  tab = work("x".repeat(200), "y".repeat(200))
  expect tab.has_text(css(".fault"), "too large") and tab.count(css(".wire")) == 200
}

test "her own term can be drilled, and its address brings it back" {
  tab = work("λy′. x y′", "y′")
  tab.click("Drill this term")
  tab.click("Free")
  tab.reload()
  for target in ["Free", "the λy′", "Check arrows", "Now substitute"] { tab.click(target) }
  expect tab.texts(css(".question")) == ["(λy′. x y′)[x := y′]"]
  tab.click("Show me")
  tab.click("Next term")
  expect not tab.address().contains("term")
}

test "the address of her own term opens the same lets" {
  tab = open_tab("/")
  drill_own(tab, "let x = let y = λz. z in y in f x let z = x in z", "let i = n in i")
  tab.click("Arrows first")
  tab.reload()
  expect tab.texts(css(".question"))
    == ["(let x = let y = λz. z in y in f x (let z = x in z))[x := let i = n in i]"]
}
