// The record as it's kept in the browser, in today's form and in each older one.
import test_tabs { css, open_tab }
import ../rules/trap { Trap }
import ./helpers {
  address_of, answer, answered, open_without_arrows, problem_shown, solve, solve_all, standings,
}

with test_tabs

test "a record in today's form keeps the order of its slips, and which were in a renaming" {
  tab = open_without_arrows("/")
  tab.store(
    :local,
    "progress",
    `{"shadowing":{"owed":1,"clean":1,"recent":["slip","clean"],"in_renaming":false},`
      + `"scope":{"owed":1,"clean":1,"recent":["slip","clean"],"in_renaming":true},`
      + `"capture":{"owed":1,"clean":1,"recent":["slip","clean"],"in_renaming":false},`
      + `"recursion":{"owed":1,"clean":1,"recent":["slip","clean"],"in_renaming":false},`
      + `"latest_slip":"capture","previous_slip":"recursion","third_slip":"scope"}`,
  )
  tab.reload()
  for trap in [Trap.capture, :recursion, :scope, :shadowing] {
    expect tab.texts(css(".badge")) == ["Set for your slip: {trap.title}"]
    expect problem_shown(tab).task.risks_capture() == (trap is :capture | :scope)
    solve(tab)
    tab.reload()
  }

  expect tab.count(css(".badge")) == 0
}

test "a record is saved in today's form" {
  tab = answered("λy. x y y (λx. x)", "y", "λz. y z z (λx. y)")
  answer(tab, "λz. y z y (λx. x)")
  answer(tab, "λy. y y y (λx. x)")
  expect tab.stored(:local, "progress") == some(
    `{"shadowing":{"owed":2,"clean":0,"recent":["slip"],"in_renaming":false},`
      + `"scope":{"owed":2,"clean":0,"recent":["slip"],"in_renaming":true},`
      + `"capture":{"owed":2,"clean":0,"recent":["slip"],"in_renaming":false},`
      + `"recursion":{"owed":0,"clean":0,"recent":[],"in_renaming":false},`
      + `"latest_slip":"capture","previous_slip":"scope","third_slip":"shadowing"}`
  )
}

test "a record from before the previous slip was kept is still drilled to the end" {
  tab = open_without_arrows("/")
  tab.store(:local, "progress", `{"scope":{"owed":1},"capture":{"owed":1},"latest_slip":"capture"}`)
  tab.reload()
  for trap in [Trap.capture, Trap.scope] {
    expect tab.texts(css(".badge")) == ["Set for your slip: {trap.title}"]
    solve(tab)
  }

  expect tab.count(css(".badge")) == 0
}

test "a record from before renamings were drilled owes ordinary terms" {
  tab = open_without_arrows("/")
  tab.store(
    :local,
    "progress",
    `{"shadowing":{"owed":0,"clean":0,"recent":[]},"scope":{"owed":2,"clean":0,"recent":["slip"]},`
      + `"capture":{"owed":0,"clean":0,"recent":[]},"latest_slip":"scope"}`,
  )
  tab.reload()
  expect standings(tab)
    == ["Not tried yet", "2 clean terms to put it right", "Not tried yet", "Not tried yet"]
  solve_all(tab, [[:scope], [:scope], [:shadowing]])
}

test "a record from before lets keeps its debts in order, behind a slip at the new trap" {
  tab = open_without_arrows(address_of("let x = x in x z", "y"))
  tab.store(
    :local,
    "progress",
    `{"shadowing":{"owed":2,"clean":0,"recent":["slip"]},"scope":{"owed":2,"clean":0,"recent":["slip"]},`
      + `"capture":{"owed":2,"clean":0,"recent":["slip"]},"latest_slip":"shadowing","previous_slip":"capture"}`,
  )
  tab.reload()
  expect standings(tab) == List<Text>.filled(3, "2 clean terms to put it right") + ["Not tried yet"]
  answer(tab, "let x = x in x z")
  tab.click("Skip")
  for trap in [Trap.recursion, :shadowing, :capture, :scope].flat_map(trap => [trap, trap]) {
    tab.reload()
    solve_all(tab, [[trap]])
  }
}

test "a saved record that can't be read is started afresh" {
  tab = open_tab("/")
  tab.store(:local, "progress", `{"capture": {"owed": 99}}`)
  tab.reload()
  expect tab.texts(css(".standing")) == List.filled(4, "Not tried yet")
}
