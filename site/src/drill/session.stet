// The drill's state: the round that's being played, and the student's saved record.
import router
import storage
import ../rules/generator { generate }
import ../rules/line { text_of }
import ../rules/owner { Owner }
import ../rules/parse { Unreadable, parse }
import ../rules/problem { Problem }
import ../rules/progress { Progress }
import ../rules/round { Entry, Round }

live saved = storage.slot("progress", Progress {})

pub var round = Round(problem_in_address() else next_problem())

// The use that the next arrow will start from.
pub var selected: Int? = 0

// The answer as it's being typed, and why it couldn't be read when it was last sent.
pub var draft = ""
pub var draft_fault: Unreadable? = none

// This tells the views when to start afresh.
pub var round_number = 1

fn problem_in_address() -> Problem? {
  Problem.read(try router.query("term"), try router.query("name"), try router.query("with"))
}

fn next_problem() -> Problem {
  aim = @saved.value.next_aim()
  generate(aim, @saved.value.level_for(aim), Random.below(1_000_000_000))
}

pub fn start_next() {
  start(next_problem())
  router.replace("?")
}

// Her own term goes in the address, so that she can keep it or send it to someone.
pub fn start_own(problem: Problem) {
  start(problem)
  task = problem.task
  router.replace("?term={text_of(task.body)}&name={task.name}&with={text_of(task.replacement)}")
}

fn start(problem: Problem) {
  @round = Round(problem)
  @selected = 0
  set_draft("")
  @round_number += 1
}

pub fn select(use: Int) { @selected = use }

pub fn move_selection(step: Int) {
  from = @selected else if step > 0 { -1 } else { 0 }
  @selected = (from + step).floor_mod(@round.links.size)
}

// Draws an arrow from the selected use, and moves on to the next that needs one.
pub fn link_selected(owner: Owner) {
  use = @selected else return
  @round.link(use, owner)
  @selected = @round.next_unlinked(use)
}

pub fn clear_links() {
  for use in 0..@round.links.size { @round.link(use, none) }
  @selected = 0
}

pub fn check_links() { record(@round.check_links()) }

pub fn start_substituting() { @round.start_substituting() }

pub fn set_draft(text: Str) {
  @draft = text
  @draft_fault = none
}

// A typing mistake isn't an attempt, so it isn't held against her.
pub fn check_draft() {
  answer = parse(@draft) catch fault {
    @draft_fault = fault
    return
  }

  record(@round.check_answer(answer))
}

pub fn give_up() { @round.give_up() }

fn record(entries: [Entry]) {
  if entries.is_empty() { return }
  @saved.change(progress => {
    for entry in entries {
      match entry.mark {
        :slip => progress.note_slip(entry.trap)
        :clean => progress.note_clean(entry.trap)
      }
    }
  })
}
