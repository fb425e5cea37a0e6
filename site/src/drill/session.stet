// The drill's state: the round that's being played, and the student's saved record.
import router
import storage
import ../rules/aim { Aim }
import ../rules/generator { generate }
import ../rules/line { text_of }
import ../rules/owner { Owner }
import ../rules/parse { Unreadable, parse }
import ../rules/problem { Problem }
import ../rules/progress { Entry, Progress }
import ../rules/round { Round, Stage }
import ../rules/trap { Trap }
import ./landmark { Landmark }

live saved_progress = storage.slot("progress", Progress {})
live saved_draws_arrows = storage.slot("draws_arrows", true)

pub live progress = @saved_progress.value
pub live draws_arrows = @saved_draws_arrows.value

pub var round = Round(problem_in_address() else problem_for(@progress.next_aim()))

// The slip that this round was set for, if it was set for one.
pub var slip_being_drilled = if problem_in_address() is none { @progress.next_slip() } else { none }

// This tells the views when to start afresh.
pub var round_number = 1

// The use that the next arrow will start from.
pub var selected: Int? = 0

// The answer as it's being typed, and why it couldn't be read when it was last sent.
pub var draft = ""
pub var draft_fault: Unreadable? = none

pub live stage = if @round.stage is :linking and not @draws_arrows {
  Stage.substituting
} else {
  @round.stage
}

pub live is_address_unreadable = router.query("term") is not none and problem_in_address() is none

fn problem_in_address() -> Problem? {
  Problem.read(try router.query("term"), try router.query("name"), try router.query("with"))
}

fn problem_for(aim: Aim) -> Problem {
  seed = Random.below(1_000_000_000)
  generate(aim, @progress.level_for(aim), seed, knows_lets: @progress.knows_lets())
}

pub fn start_next() {
  start(problem_for(@progress.next_aim()))
  @slip_being_drilled = @progress.next_slip()
}

pub fn start_on(trap: Trap) { start(problem_for(@progress.aim_at(trap))) }

// Her own term goes in the address, so that she can keep it or send it to someone.
pub fn start_own(problem: Problem) {
  task = problem.task
  start(
    problem,
    address: "?term={text_of(task.body)}&name={task.name}&with={text_of(task.replacement)}",
  )
}

// The term keeps its address, and the slip that it was set for.
pub fn start_again() {
  // Her record stays as it is.
  claim never uses Storage.set

  play(@round.again())
}

fn start(problem: Problem, address: Href = "?") {
  @slip_being_drilled = none
  router.replace(address)
  play(Round(problem))
}

fn play(take fresh: Round) {
  @round = fresh
  @round_number += 1
  @selected = 0
  set_draft("")
  bring_into_view([:round])
  Window.focus(if @draws_arrows { Landmark.round.id } else { Landmark.answer.id })
}

pub fn set_draws_arrows(is_on: Bool) { @saved_draws_arrows.set(is_on) }

pub fn forget_progress() {
  @saved_progress.set(Progress {})
  @slip_being_drilled = none
}

pub fn select(use: Int) { @selected = use }

pub fn move_selection(step: Int) {
  from = @selected else if step > 0 { -1 } else { 0 }
  @selected = (from + step).floor_mod(@round.links.size)
}

// Draws an arrow from the selected use, and moves on to the next that needs one.
pub fn link_selected(owner: Owner) {
  use = @selected else return
  @round.link(use, owner)
  @selected = @round.next_unlinked(use)
}

pub fn clear_links() {
  for use in 0..@round.links.size { @round.link(use, none) }
  @selected = 0
}

pub fn check_links() {
  record(@round.check_links())
  is_right = @round.wrong_links.is_empty()
  bring_into_view(if is_right { [:picture, :prompt] } else { [:prompt, :picture, :first_note] })
}

pub fn start_substituting() {
  @round.start_substituting()
  bring_into_view([:prompt, :question, :answer])
}

pub fn set_draft(text: Str) {
  @draft = text
  @draft_fault = none
}

// A typing mistake isn't an attempt, so it isn't held against her.
pub fn check_draft() {
  answer = parse(@draft) catch fault {
    @draft_fault = fault
    return bring_into_view([:answer, :fault])
  }

  record(@round.check_answer(answer))
  bring_into_view(if @round.is_over() { [:question, :prompt] } else { [:answer, :first_note] })
}

pub fn give_up() {
  @round.give_up()
  bring_into_view([:question, :prompt])
}

// Scrolls no further than it takes to show these, and leaves the focus where it is. If they don't
// all fit, the later ones win.
fn bring_into_view(landmarks: [Landmark]) {
  for landmark in landmarks { Window.scroll_into_view(landmark.id) }
}

fn record(entries: [Entry]) {
  if entries.is_empty() { return }
  @saved_progress.change(saved => saved.note(entries))
}
