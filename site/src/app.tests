import test_tabs { BrowserTab, css, open_tab }
import ./drill/helpers { answer, link_by_keys, open_on }

with test_tabs

fn fits(tab: BrowserTab) -> Bool { not tab.overflows_horizontally(css("html")) }

test "every step of a large term fits a small phone" {
  tab = open_on("(λy. x (λz. z y)) (λx. x (λx. x) z)", "λf. f y")
  tab.resize(340, 700)
  expect fits(tab) and not tab.overflows_horizontally(css("#round .frame"))
  link_by_keys(tab, "ffffff")
  tab.click("Check arrows")
  expect fits(tab)
  tab.click("Now substitute")
  answer(tab, "x".repeat(150))
  expect fits(tab) and not tab.bounding_box("Type ′").overlaps(tab.bounding_box("Check answer"))
  tab.click("Show me")
  expect fits(tab)
  tab.click("Your own term")
  tab.type("with", "y".repeat(80))
  expect fits(tab)
}
