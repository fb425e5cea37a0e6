import ./parse { parse }
import ./substitution { Substitution }

// (λy. x y) y, with y to go in place of x.
fn capture_round(links: [Owner] = []) -> Round {
  task = Substitution { body: parse("(λy. x y) y"), name: "x", replacement: parse("y") }
  var round = Round(Problem(task))
  for use, owner in links { round.link(use, owner) }
  round
}

const right_answer = "(λz. y z) y"
const careless_answer = "(λy. y y) y"

test "a flawless round is entered as clean, once" {
  var round = capture_round(links: [:free, :binder(0), :free])
  expect round.check_links() == []
  expect round.check_answer(parse(right_answer)) == [Entry { trap: :capture, mark: :clean }]
  expect round.check_answer(parse(right_answer)) == []
  expect round.check_answer(parse(careless_answer)) == [] and round.stage == :solved
}

test "a slip is entered once, and mending it afterward earns nothing" {
  var round = capture_round(links: [:free, :binder(0), :binder(0)])
  expect round.check_links() == [Entry { trap: :capture, mark: :slip }]
  expect round.check_links() == []
  expect round.check_answer(parse(careless_answer)) == []
  expect round.check_answer(parse(right_answer)) == [] and round.stage == :solved
}

test "the slip that's entered is the one she made, and not the one that was aimed at" {
  var round = capture_round(links: [:free, :free, :free])
  expect round.check_links() == [Entry { trap: :scope, mark: :slip }]
}

test "arrows can't be checked until all are drawn, or changed once they're checked" {
  var round = capture_round(links: [:free, :binder(0)])
  expect round.check_links() == [] and round.stage == :linking
  expect round.next_unlinked(2) == some(2)
  round.link(2, :free)
  expect round.next_unlinked(2) is none
  _ = round.check_links()
  round.link(2, none)
  expect round.is_fully_linked()
}

test "an answer that was shown earns nothing" {
  var round = capture_round()
  round.give_up()
  expect round.check_answer(parse(right_answer)) == [] and round.stage == :given_up
}
