import ./parse { parse }
import ./substitution { Substitution }

// (λy. x y) y, with y to go in place of x.
fn capture_round(links: [Owner] = []) -> Round {
  task = Substitution { body: parse("(λy. x y) y"), name: "x", replacement: parse("y") }
  var round = Round(Problem(task, :generated))
  for use, owner in links { round.link(use, owner) }
  round
}

const right_answer = "(λz. y z) y"
const careless_answer = "(λy. y y) y"

test "a flawless round is entered as clean, once" {
  var round = capture_round(links: [:free, :binder(0), :free])
  expect round.check_links() == []
  expect round.check_answer(parse(right_answer)) == [Entry { trap: :capture, outcome: :clean }]
  expect round.check_answer(parse(right_answer)) == []
  expect round.check_answer(parse(careless_answer)) == [] and round.stage == :solved
}

test "a slip is entered once, and mending it afterward earns nothing" {
  var round = capture_round(links: [:free, :binder(0), :binder(0)])
  expect round.check_links() == [Entry { trap: :capture, outcome: :slip }]
  expect round.check_links() == []
  expect round.check_answer(parse(careless_answer)) == []
  expect round.check_answer(parse(right_answer)) == [] and round.stage == :solved
}

test "the slip that's entered is the one she made, and not the one that was aimed at" {
  var round = capture_round(links: [:free, :free, :free])
  expect round.check_links() == [Entry { trap: :scope, outcome: :slip }]
}

test "arrows can't be checked until all are drawn, or changed once they're checked" {
  var round = capture_round(links: [:free, :binder(0)])
  expect round.check_links() == [] and round.stage == :linking
  expect round.next_unlinked(2) == some(2)
  round.link(2, :free)
  expect round.next_unlinked(2) is none
  _ = round.check_links()
  round.link(2, none)
  expect round.is_fully_linked()
}

test "an answer that was shown earns nothing" {
  var round = capture_round()
  round.give_up()
  expect round.check_answer(parse(right_answer)) == [] and round.stage == :given_up
}

test "a term that's done again earns nothing, however the first go went" {
  answers: List<Text> = each([], [right_answer], [careless_answer, right_answer])
  var round = capture_round()
  for text in answers { _ = round.check_answer(parse(text)) }
  round.give_up()
  for _ in 0..2 {
    round = round.again()
    expect round.check_answer(parse(right_answer)) == []
    expect round.stage == :solved and round.is_flawless
  }
}

test "a slip is entered once in each go at a term" {
  (text, entries): (Str, List<Entry>) = each(
    (careless_answer, [Entry { trap: :capture, outcome: :slip }]),
    (
      "(λz. y y) y",
      [Entry { trap: :scope, outcome: :slip_in_renaming }, Entry { trap: :scope, outcome: :slip }],
    ),
  )
  var round = capture_round()
  for _ in 0..3 {
    expect round.check_answer(parse(text)) == entries
    expect round.check_answer(parse(text)) == []
    round.give_up()
    round = round.again()
  }
}

type Use = Int where 0 <= it <= 2
type Arrow = free | to_binder | rubbed_out
type Answer = right | careless | unrelated
type Step = link(Use, Arrow) | check_links | start_substituting | answer(Answer) | give_up

table owner_for(arrow: Arrow) -> Owner? {
  :free       => Owner.free
  :to_binder  => Owner.binder(0)
  :rubbed_out => none
}

table text_for(answer: Answer) -> Str {
  :right     => right_answer
  :careless  => careless_answer
  :unrelated => "z"
}

test "a round is clean just if it's solved before any mistake" (steps: List<Step>) {
  right_arrows: List<Arrow> = [:free, :to_binder, :free]
  var round = capture_round(links: [:free, :binder(0), :free]), entries = List<Entry>()
  var arrows = copy right_arrows, is_linking = true, can_be_clean = true, clean_marks = 0
  for step in steps + [Step.check_links, Step.answer(:right)] {
    match step {
      :link(use, arrow) => {
        round.link(use, owner_for(arrow))
        arrows[use] = arrow
      }
      :check_links => {
        entries.append(round.check_links())
        if is_linking and not arrows.has(:rubbed_out) {
          is_linking = false
          if arrows != right_arrows { can_be_clean = false }
        }
      }
      :start_substituting => round.start_substituting()
      :answer(answer) => {
        entries.append(round.check_answer(parse(text_for(answer))))
        if answer is :right and can_be_clean { clean_marks = 1 }
        can_be_clean = false
      }
      :give_up => {
        round.give_up()
        can_be_clean = false
      }
    }

    expect entries.count(entry => entry.outcome is :clean) == clean_marks
    expect Trap.all.all(trap => entries.count(entry => entry.trap == trap) <= 1)
  }
}
