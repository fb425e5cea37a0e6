import test_tabs { BrowserTab, css, open_blank_tab, open_tab }
import ../rules/line { text_of }
import ../rules/problem { Problem }
import ../rules/trap { Trap }

pub fn address_of(term: Str, replacement: Str, name: Str = "x") -> Text {
  "/?term={term}&name={name}&with={replacement}".replace(" ", "%20").replace("λ", "%CE%BB")
}

// Opens the drill on term[x := replacement].
pub fn open_on(term: Str, replacement: Str) -> BrowserTab {
  open_tab(address_of(term, replacement))
}

// Opens the address, and turns "Arrows first" off.
pub fn open_without_arrows(address: Str) -> BrowserTab {
  tab = open_tab(address)
  tab.click("Arrows first")
  tab
}

// The window has this size, in pixels, before the page loads.
pub fn open_sized(address: Str, width: Int, height: Int, has_touch: Bool = false) -> BrowserTab {
  tab = open_blank_tab()
  if has_touch { tab.add_touch_screen() }
  tab.resize(width, height)
  tab.visit(address)
  tab
}

// Drills term[name := replacement] from "Your own term".
pub fn drill_own(tab: BrowserTab, term: Str, replacement: Str, name: Str = "x") {
  tab.click("Your own term")
  tab.type("In the term", term)
  tab.type("replace", name)
  tab.type("with", replacement)
  tab.click("Drill this term")
}

// Each character is a key: a binder's digit, or f for free.
pub fn link_by_keys(tab: BrowserTab, keys: Str) {
  for key in keys.chars { tab.press("{key}") }
}

// Where a use's arrow goes, as a screen reader is told.
pub fn link_of(tab: BrowserTab, use: Str) -> Text {
  tab.attribute(use, "aria-description") else panic("every use on the board has a description")
}

pub fn heading(tab: BrowserTab) -> Text { tab.texts(css(".prompt h2")).join("") }

pub fn note_titles(tab: BrowserTab) -> List<Text> { tab.texts(css(".note h3")) }

pub fn notes(tab: BrowserTab) -> List<Text> { tab.texts(css(".note p")) }

// Draws the arrows, has them checked and goes on to the substitution.
pub fn pass_links(tab: BrowserTab, keys: Str) {
  link_by_keys(tab, keys)
  tab.click("Check arrows")
  tab.click("Now substitute")
}

pub fn answer(tab: BrowserTab, text: Str) {
  tab.type("Your answer", text)
  tab.press("enter")
}

// Opens term[x := replacement] with an empty record, and answers it.
pub fn answered(term: Str, replacement: Str, text: Str) -> BrowserTab {
  tab = open_without_arrows(address_of(term, replacement))
  answer(tab, text)
  tab
}

// The term that the nth of a row of pictures shows.
pub fn term_pictured(tab: BrowserTab, figure: Int) -> Text {
  tab.name_of(css("figure:nth-child({figure}) .sheet")).cut(':').0
}

pub fn standings(tab: BrowserTab) -> List<Text> { tab.texts(css(".standing")) }

pub fn marks(tab: BrowserTab, trap: Trap) -> List<Text> {
  tab.texts(css("[data-trap={trap.name}] .marks li"))
}

// Reads the question, which looks like (body)[name := replacement], back from the page.
pub fn problem_shown(tab: BrowserTab) -> Problem {
  question = tab.texts(css(".question")).join("")
  (body, some(rest)) = question.cut('[') else panic("a question has a bracket")
  (name, some(replacement)) = rest.replace("]", "").cut_text(":=") else panic("and a :=")
  Problem.read(body, name, replacement) else panic("a question can be read")
}

pub fn solve(tab: BrowserTab) {
  answer(tab, text_of(problem_shown(tab).answer))
  expect heading(tab) == "Right, with no slips"
  expect not tab.is_visible("Only the terms that the page sets count as clean in your record.")
  tab.click("Next term")
}

// Solves terms with just these traps, one after another.
pub fn solve_all(tab: BrowserTab, terms: List<List<Trap>>) {
  for traps in terms {
    expect problem_shown(tab).traps == traps
    solve(tab)
  }
}
