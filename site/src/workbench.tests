import test_tabs { BrowserTab, css, open_tab }

with test_tabs

fn open_workbench() -> BrowserTab {
  tab = open_tab("/")
  tab.click("Your own term")
  tab
}

test "a term is drawn as it's typed, and a backslash becomes λ" {
  tab = open_workbench()
  tab.type("Term", `x (\x. x (\x. x))`)
  expect tab.value("Term") == "x (λx. x (λx. x))"
  expect tab.name_of(css(".sheet"))
    == "x (λx. x (λx. x)): the first x is free, the second x is linked to the first λx, "
      + "the third x is linked to the second λx"
}

test "each arrow runs from its use to its binder, and a free use drops to the rail" {
  tab = open_workbench()
  tab.type("Term", "λa. λb. a c")
  [arrow, drop] = tab.bounding_boxes(css(".wire path")) else panic("there are two uses")
  binder = tab.bounding_box(css(".cell", text: "λa."))
  bound = tab.bounding_box(css(".cell", text: "a"))
  free = tab.bounding_box(css(".cell", text: "c"))
  expect (arrow.x - (binder.x + binder.width / 2.0)).abs() < 3.0
  expect (arrow.x + arrow.width - (bound.x + bound.width / 2.0)).abs() < 3.0
  expect (drop.x - (free.x + free.width / 2.0)).abs() < 3.0 and drop.y > free.y
}

test "the keypad types at the caret" {
  tab = open_workbench()
  tab.type("Term", "x y")
  tab.press("left")
  tab.click("Type λ")
  tab.press("z")
  tab.click("Type .")
  expect tab.value("Term") == "x λz.y"
}
