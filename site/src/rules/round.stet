// One problem, from the first arrow to the final answer.
import ./binding_laws { is_right_arrow }
import ./diagnosis { diagnose }
import ./line { Line, lays_out }
import ./links { WrongLink, wrong_links }
import ./owner { Owner }
import ./problem { Problem }
import ./progress { Entry, Outcome }
import ./shape { are_equivalent }
import ./slip { Finding }
import ./term { Term }
import ./trap { Trap }

pub type Stage = linking | links_checked | substituting | solved | given_up

pub data Attempt { answer: Term, findings: List<Finding> }

pub type Round {
  pub readonly problem: Problem,
  pub readonly line: Line,
  pub readonly stage: Stage = :linking,
  pub readonly links: List<Owner?>,
  pub readonly wrong_links: List<WrongLink> = [],
  pub readonly attempt: Attempt? = none,
  pub readonly is_flawless: Bool = true,
  pub readonly is_repeat: Bool = false,
  traps_sprung: List<Trap> = [],
  sprung_in_renaming: List<Trap> = [],
}
  // Each use has room for one arrow, so a new one replaces the old.
  claim @links.size == @line.uses.size and lays_out(@line, @problem.task.body)
  // The arrows that are held against her are just her own wrong ones, on this round's term.
  claim if @stage is :linking { @wrong_links.is_empty() }
  claim every wrong in @wrong_links {
    0 <= wrong.use < @links.size and not has_right_arrow(@problem, @links, wrong.use)
  }
  claim if @stage is :links_checked {
    every use in 0..@links.size {
      has_right_arrow(@problem, @links, use) or any wrong in @wrong_links { wrong.use == use }
    }
  }
  claim if @is_flawless { @wrong_links.is_empty() }
  // No step changes the term, mends a spoiled round, redraws a checked arrow or reopens a round.
  // Nor does one pass a repeat off as a first go.
  claim every method {
    @problem == old @problem
      and @is_repeat == old @is_repeat
      and (old @is_flawless or not @is_flawless)
      and (old @stage is :linking or (@stage is not :linking and @links == old @links))
      and (not old @is_over() or identical(self, old self))
  }

spec fn has_right_arrow(problem: Problem, links: [Owner?], use: Int) -> Bool {
  0 <= use < links.size
    and links[use] is some(arrow)
    and is_right_arrow(problem.task.body, use, arrow)
}

// A trap only counts as sprung once a slip at it has been entered.
spec fn springs_just(sprung: [Trap], before: [Trap], entries: [Entry], outcome: Outcome) -> Bool {
  every trap: Trap {
    sprung.has(trap) == (before.has(trap) or entries.has(Entry { trap, outcome }))
  }
}

spec fn is_clean(entry: Entry) -> Bool { entry.outcome is :clean | :clean_on_renaming_term }

pub fn Round.new(problem: Problem) -> Round {
  claim result.problem == problem and result.stage is :linking and result.is_flawless
  claim result.traps_sprung.is_empty() and result.sprung_in_renaming.is_empty()
  claim every link in result.links { link is none }
  claim result.attempt is none and not result.is_repeat

  line = Line.of(problem.task.body)
  Round { problem, line, links: List.filled(line.uses.size, none) }
}

// Another go at the same term.
pub fn Round.again(self) -> Round {
  claim identical(result.problem, @problem) and result.is_repeat

  // Nothing is left of her last go, so a slip that she makes again is entered again.
  claim result.stage is :linking and result.is_flawless
  claim result.attempt is none and result.wrong_links.is_empty()
  claim every link in result.links { link is none }
  claim result.traps_sprung.is_empty() and result.sprung_in_renaming.is_empty()

  Round { ..Round(@problem), is_repeat: true }
}

// Passing none rubs an arrow out.
pub fn Round.link(edit self, use: Int, owner: Owner?) {
  claim identical(self, Round { ..old self, links: @links })
  claim if @stage is :linking {
    every index, link in @links {
      link == if index == use { owner } else { (old @links)[index] }
    }
  }

  if @stage is :linking { @links[use] = owner }
}

pub fn Round.is_fully_linked(self) -> Bool { @links.all(link => link is not none) }

// The first use after this one that has no arrow, going round to the start if need be.
pub fn Round.next_unlinked(self, after: Int) -> Int? {
  for step in 1..=@links.size {
    use = (after + step) % @links.size
    if @links[use] is none { return use }
  }

  none
}

pub fn Round.check_links(edit self) -> List<Entry> {
  spec is_ready = old @stage is :linking and every link in old @links { link is not none }
  claim if is_ready { @stage is :links_checked }
  claim if not is_ready { result.is_empty() and identical(self, old self) }
  claim @links == old @links and @sprung_in_renaming == old @sprung_in_renaming
  claim if @stage != old @stage {
    @is_flawless == (old @is_flawless and @wrong_links.is_empty())
  }

  // Arrows never earn a clean mark, and a slip is entered for each new trap behind a wrong one.
  claim every entry in result { entry.outcome is :slip }
  claim springs_just(@traps_sprung, old @traps_sprung, result, :slip)
  claim if is_ready {
    every trap: Trap {
      result.has(Entry { trap, outcome: :slip })
        == (not (old @traps_sprung).has(trap)
          and any wrong in @wrong_links { links.trap_behind(wrong.slip) == some(trap) })
    }
  }

  if @stage is not :linking or not @is_fully_linked() { return [] }

  @stage = :links_checked
  @wrong_links = wrong_links(@line, @links.filter_map(link => link))
  prove every use in 0..@links.size {
    has_right_arrow(@problem, @links, use)
      == (@links[use] == some(owner.owner_of(@line, @line.uses[use])))
  } by {
    binding_laws.arrows_follow_the_tree(@line, @problem.task.body, use)
  }

  if @wrong_links.is_empty() { return [] }

  @is_flawless = false
  blamed = @wrong_links.filter_map(wrong => links.trap_behind(wrong.slip))
  new_slips(edit @traps_sprung, blamed, :slip)
}

pub fn Round.start_substituting(edit self) {
  claim identical(self, Round { ..old self, stage: @stage }) and @is_over() == old @is_over()

  if @stage is :links_checked { @stage = :substituting }
}

// A wrong answer can be followed by another. The arrows needn't have been drawn first.
pub fn Round.check_answer(edit self, answer: Term) -> List<Entry> {
  spec is_right = are_equivalent(answer, (old @problem).answer)
  claim if not old @is_over() { (@stage is :solved) == is_right }
  claim @is_flawless == (old @is_flawless and (is_right or old @is_over()))

  // A round that had any mistake in it never counts toward clearing a slip.
  claim if result.any(is_clean) { old @is_flawless and @stage is :solved }

  // Nor does a term that she chose herself, whose answer she may have seen.
  claim if result.any(is_clean) { @problem.source is not :own }

  // Nor does a term that she's doing again, whose answer she has seen.
  claim if result.any(is_clean) { not @is_repeat }

  // Any other round counts once for each of its traps.
  claim if old @is_over() { result.is_empty() }
  claim if @is_flawless and not old @is_over() and @problem.source is not :own and not @is_repeat {
    result.map(entry => entry.trap) == @problem.traps and result.all(is_clean)
  }

  // It counts toward a slip in a renaming just if the term was set for that.
  claim every entry in result {
    if is_clean(entry) {
      (entry.outcome is :clean_on_renaming_term) == (@problem.source == :for_renaming(entry.trap))
    }
  }

  // A slip is entered for each new trap that the answer is blamed on.
  claim springs_just(@traps_sprung, old @traps_sprung, result, :slip)
  claim if not old @is_over() {
    every trap: Trap {
      result.has(Entry { trap, outcome: :slip })
        == (not (old @traps_sprung).has(trap) and any found in diagnose(@problem.task, answer) {
          slip.trap_behind(found.slip) == some(trap)
        })
    }
  }

  // A trap's first slip in a renaming is entered as such, even if the trap was already sprung.
  claim springs_just(@sprung_in_renaming, old @sprung_in_renaming, result, :slip_in_renaming)
  claim if not old @is_over() {
    every trap: Trap {
      result.has(Entry { trap, outcome: :slip_in_renaming })
        == (not (old @sprung_in_renaming).has(trap)
          and any found in diagnose(@problem.task, answer) {
            slip.is_in_renaming(found.slip) and slip.trap_behind(found.slip) == some(trap)
          })
    }
  }

  if @is_over() { return [] }

  findings = diagnose(@problem.task, answer)
  @attempt = Attempt { answer, findings }
  if not findings.is_empty() {
    @stage = :substituting
    @is_flawless = false
    in_renaming = findings.filter(finding => slip.is_in_renaming(finding.slip))
    return new_slips(edit @sprung_in_renaming, traps_behind(in_renaming), :slip_in_renaming)
      + new_slips(edit @traps_sprung, traps_behind(findings), :slip)
  }

  @stage = :solved
  if not @is_flawless or @problem.source is :own or @is_repeat { return [] }
  @problem.traps.map(trap => Entry {
    trap,
    outcome: if @problem.source == :for_renaming(trap) { :clean_on_renaming_term } else { :clean },
  })
}

pub fn Round.give_up(edit self) {
  claim @is_over() and (@stage is :solved) == (old @stage is :solved)

  if not @is_over() { @stage = :given_up }
}

pub fn Round.is_over(self) -> Bool { @stage is :solved | :given_up }

fn traps_behind(findings: [Finding]) -> List<Trap> {
  findings.filter_map(finding => slip.trap_behind(finding.slip))
}

// The last slip to be entered is the first to be drilled.
const order_of_entry: List<Trap> = [:recursion, :shadowing, :scope, :capture]

// A trap counts once in a round, however often it's sprung.
fn new_slips(edit sprung: List<Trap>, traps: [Trap], outcome: Outcome) -> List<Entry> {
  claim every entry in result { entry.outcome == outcome }
  claim every trap: Trap {
    result.has(Entry { trap, outcome }) == (traps.has(trap) and not (old sprung).has(trap))
      and sprung.has(trap) == (traps.has(trap) or (old sprung).has(trap))
  }

  fresh = order_of_entry.filter(trap => traps.has(trap) and not sprung.has(trap))
  sprung.extend(fresh)
  fresh.map(trap => Entry { trap, outcome })
}
