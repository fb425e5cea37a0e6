// One problem, from the first arrow to the final answer.
import ./diagnosis { diagnose }
import ./line { Line }
import ./links { WrongLink, wrong_links }
import ./owner { Owner }
import ./problem { Problem }
import ./progress { Mark }
import ./shape { are_equivalent }
import ./slip { Finding }
import ./term { Term }
import ./trap { Trap }

pub type Stage = linking | links_checked | substituting | solved | given_up

pub data Attempt { answer: Term, findings: List<Finding> }

// Something to add to the student's record.
pub data Entry { trap: Trap, mark: Mark }

pub type Round {
  pub readonly problem: Problem,
  pub readonly line: Line,
  pub readonly stage: Stage = :linking,
  pub readonly links: List<Owner?>,
  pub readonly wrong_links: List<WrongLink> = [],
  pub readonly attempt: Attempt? = none,
  pub readonly is_flawless: Bool = true,
  traps_sprung: List<Trap> = [],
}
  // Each use has room for one arrow, so a new one replaces the old.
  claim @links.size == @line.uses.size

pub fn Round.new(problem: Problem) -> Round {
  line = Line.of(problem.task.body)
  Round { problem, line, links: List.filled(line.uses.size, none) }
}

// Passing none rubs an arrow out.
pub fn Round.link(edit self, use: Int, owner: Owner?) {
  if @stage is :linking { @links[use] = owner }
}

pub fn Round.is_fully_linked(self) -> Bool { @links.all(link => link is not none) }

// The first use after this one that has no arrow, going round to the start if need be.
pub fn Round.next_unlinked(self, after: Int) -> Int? {
  for step in 1..=@links.size {
    use = (after + step) % @links.size
    if @links[use] is none { return use }
  }

  none
}

pub fn Round.check_links(edit self) -> List<Entry> {
  claim if @stage != old @stage {
    @is_flawless == (old @is_flawless and @wrong_links.is_empty())
  }

  if @stage is not :linking or not @is_fully_linked() { return [] }

  @stage = :links_checked
  @wrong_links = wrong_links(@line, @links.filter_map(link => link))
  if @wrong_links.is_empty() { return [] }
  @note_mistake(@wrong_links.filter_map(wrong => links.trap_behind(wrong.slip)))
}

pub fn Round.start_substituting(edit self) {
  if @stage is :links_checked { @stage = :substituting }
}

// A wrong answer can be followed by another. The arrows needn't have been drawn first.
pub fn Round.check_answer(edit self, answer: Term) -> List<Entry> {
  spec is_right = are_equivalent(answer, (old @problem).answer)
  claim if not old @is_over() { (@stage is :solved) == is_right }
  claim @is_flawless == (old @is_flawless and (is_right or old @is_over()))

  // A round that had any mistake in it never counts toward clearing a slip.
  claim if result.any(entry => entry.mark is :clean) { old @is_flawless and @stage is :solved }

  if @is_over() { return [] }

  findings = diagnose(@problem.task, answer)
  @attempt = Attempt { answer, findings }
  if not findings.is_empty() {
    @stage = :substituting
    return @note_mistake(findings.filter_map(finding => slip.trap_behind(finding.slip)))
  }

  @stage = :solved
  if @is_flawless { @problem.traps.map(trap => Entry { trap, mark: :clean }) } else { [] }
}

pub fn Round.give_up(edit self) {
  if not @is_over() { @stage = :given_up }
}

pub fn Round.is_over(self) -> Bool { @stage is :solved | :given_up }

// A trap counts once in a round, however often it's sprung.
fn Round.note_mistake(edit self, traps: [Trap]) -> List<Entry> {
  fresh = Trap.all.filter(trap => traps.has(trap) and not @traps_sprung.has(trap))
  @is_flawless = false
  @traps_sprung.extend(fresh)
  fresh.map(trap => Entry { trap, mark: :slip })
}
