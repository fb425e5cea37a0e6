// A student's record, and what it says her next term should aim at.
import json { Json }
import ./aim { Aim, Level }
import ./trap { Trap }

// After a slip, it takes this many flawless terms with that trap in them to put it right. It takes
// as many with each trap before the traps are mixed.
pub const terms_to_clear = 2
const marks_kept = 10

pub type Owed = Int where 0 <= it <= terms_to_clear
pub type Mark = clean | slip

// A "slip in a renaming" is a mistake that she made, and a "renaming term" is one that was set to
// put it right.
pub type Outcome =
  | clean
  | clean_on_renaming_term
  | slip
  // This adds no mark, since the round's one mark for the trap comes with its `slip`.
  | slip_in_renaming

// Something to add to the student's record.
pub data Entry { trap: Trap, outcome: Outcome }

pub data Tally {
  owed: Owed = 0,
  clean: Size = 0,
  recent: List<Mark> = [],
  // Whether what's owed is for a slip in a renaming, which only renaming terms can put right.
  has_slip_in_renaming: Bool = false,
}

pub data Progress {
  shadowing: Tally = Tally {},
  scope: Tally = Tally {},
  capture: Tally = Tally {},
  recursion: Tally = Tally {},
  // These three are how `slip_order` is saved. With four traps, they settle the whole order.
  latest_slip: Trap? = none,
  previous_slip: Trap? = none,
  third_slip: Trap? = none,
}

pub Mark is Json
pub Tally is Json { has_slip_in_renaming as "in_renaming" }
pub Progress is Json

pub fn Progress.tally(self, trap: Trap) -> edit Tally {
  match trap {
    :shadowing => @shadowing
    :scope => @scope
    :capture => @capture
    :recursion => @recursion
  }
}

// The traps that she has slipped at, from the latest back. An older record may not list them all.
fn Progress.slip_order(self) -> List<Trap> {
  var order = List<Trap>()
  for saved in [@latest_slip, @previous_slip, @third_slip] {
    if saved is some(trap) and not order.has(trap) { order.push(trap) }
  }

  order
}

fn Progress.set_slip_order(edit self, order: [Trap]) {
  @latest_slip = order.get(0)
  @previous_slip = order.get(1)
  @third_slip = order.get(2)
}

pub fn Progress.note(edit self, entries: [Entry]) {
  // Only a clean mark at a trap counts toward clearing it, and a slip at it starts that over. After
  // a slip in a renaming, only a term that was set for that counts, until nothing is owed.
  claim every trap: Trap {
    (was, now) = ((old self).tally(trap), @tally(trap))
    renamings = entries.count(entry => entry == Entry { trap, outcome: :clean_on_renaming_term })
    earned = renamings + entries.count(entry => entry == Entry { trap, outcome: :clean })
    counted = if was.has_slip_in_renaming { renamings } else { earned }
    has_slipped_in_renaming = entries.has(Entry { trap, outcome: :slip_in_renaming })
    has_slipped = has_slipped_in_renaming or entries.has(Entry { trap, outcome: :slip })
    now.clean == was.clean + earned
      and (earned > 0 or now.owed == if has_slipped { terms_to_clear } else { was.owed })
      and (earned > 0
        or now.has_slip_in_renaming == (was.has_slip_in_renaming or has_slipped_in_renaming))
      and (has_slipped or now.owed == max(0, was.owed - counted))
      and (has_slipped
        or earned == 0
        or now.has_slip_in_renaming == (was.has_slip_in_renaming and now.owed > 0))
  }

  // Her new slips go ahead of the others, which stay in their order.
  claim every first: Trap {
    every second: Trap {
      is_ahead =
        entries.has(Entry { trap: first, outcome: :slip }) or is_fresher(old self, first, second)
      if is_ahead and not entries.has(Entry { trap: second, outcome: :slip }) {
        is_fresher(self, first, second)
      }
    }
  }

  claim if entries.last() is some(last) and last.outcome is :slip {
    @next_aim() == @aim_at(last.trap)
  }

  for entry in entries {
    match entry.outcome {
      :slip => @note_slip(entry.trap)
      :slip_in_renaming => @note_slip_in_renaming(entry.trap)
      :clean => @note_clean(entry.trap)
      :clean_on_renaming_term => @note_clean(entry.trap, on_renaming_term: true)
    }
  }
}

// Whether her last slip at the first trap is known to have come after her last at the second.
spec fn is_fresher(progress: Progress, first: Trap, second: Trap) -> Bool {
  place_of(progress, first) < place_of(progress, second)
}

spec fn place_of(progress: Progress, trap: Trap) -> Int { places(progress).find(some(trap)) else 3 }

// The claims read the saved fields for themselves, so that they check `slip_order` too.
spec fn places(progress: Progress) -> [Trap?] {
  [progress.latest_slip, progress.previous_slip, progress.third_slip]
}

fn Progress.note_slip(edit self, trap: Trap) {
  claim @next_aim() == @aim_at(trap) and @tally(trap).owed == terms_to_clear
  claim @tally(trap).clean == (old self).tally(trap).clean
  claim @tally(trap).has_slip_in_renaming == (old self).tally(trap).has_slip_in_renaming
  claim every other: Trap { other == trap or @tally(other) == (old self).tally(other) }

  // This slip goes to the front, and the others stay in their order behind it.
  claim every other: Trap { other == trap or is_fresher(self, trap, other) }
  claim every first: Trap {
    every second: Trap {
      if second != trap and is_fresher(old self, first, second) { is_fresher(self, first, second) }
    }
  }

  @set_slip_order([trap] + @slip_order().filter(other => other != trap))
  @tally(trap).owed = terms_to_clear
  @tally(trap).add_mark(:slip)
}

fn Progress.note_slip_in_renaming(edit self, trap: Trap) {
  edit tally = @tally(trap)
  tally.owed = terms_to_clear
  tally.has_slip_in_renaming = true
}

// Notes that a term with this trap in it was finished without any mistake.
fn Progress.note_clean(edit self, trap: Trap, on_renaming_term: Bool = false) {
  spec was = (old self).tally(trap)
  spec counts = on_renaming_term or not was.has_slip_in_renaming
  claim @tally(trap).owed == if counts { max(0, was.owed - 1) } else { was.owed }
  claim @tally(trap).has_slip_in_renaming == (was.has_slip_in_renaming and @tally(trap).owed > 0)
  claim @tally(trap).clean == was.clean + 1
  claim every other: Trap { other == trap or @tally(other) == (old self).tally(other) }
  claim places(self) == places(old self)

  edit tally = @tally(trap)
  if on_renaming_term or not tally.has_slip_in_renaming { tally.owed = max(0, tally.owed - 1) }
  if tally.owed == 0 { tally.has_slip_in_renaming = false }
  tally.clean += 1
  tally.add_mark(:clean)
}

fn Tally.add_mark(edit self, mark: Mark) {
  @recent.push(mark)
  if @recent.size > marks_kept { @recent.remove_range(0, @recent.size - marks_kept) }
}

// The kind of term that she's set for this trap, whether the page chooses the trap or she does.
pub fn Progress.aim_at(self, trap: Trap) -> Aim {
  claim result == :only(trap) or result == :renaming(trap)

  if @tally(trap).has_slip_in_renaming { :renaming(trap) } else { :only(trap) }
}

// Slips come first, from the latest back. Then comes the trap that she's had least practice at,
// except that lets wait until she has cleared the others.
pub fn Progress.next_aim(self) -> Aim {
  // The drill never moves on while a slip is still to be put right.
  claim if any trap: Trap { @tally(trap).owed > 0 } {
    result.trap() is some(aim) and @tally(aim).owed > 0
  }

  // Nor does it go to one slip while a fresher one is waiting.
  claim every waiting: Trap {
    if result.trap() is some(aim) and @tally(waiting).owed > 0 {
      not is_fresher(self, waiting, aim)
    }
  }

  // A trap's terms are for a renaming just while a slip in one is still to be put right there.
  claim if result.trap() is some(aim) {
    (result is :renaming(_)) == @tally(aim).has_slip_in_renaming
  }

  // With nothing owed, she meets lets just when theirs is the only trap that's left to clear.
  claim if every trap: Trap { @tally(trap).owed == 0 } {
    (result.trap() == some(Trap.recursion)) == every trap: Trap {
      (@tally(trap).clean < terms_to_clear) == (trap is :recursion)
    }
  }

  // The traps are mixed just when she has cleared all four.
  claim (result is :mixed) == every trap: Trap {
    @tally(trap).owed == 0 and @tally(trap).clean >= terms_to_clear
  }

  by_urgency = @slip_order() + Trap.all
  if by_urgency.first_where(trap => @tally(trap).owed > 0) is some(trap) { return @aim_at(trap) }

  others = [Trap.shadowing, :scope, :capture]
  weakest = others.min_by(trap => @tally(trap).clean) else panic("there are three")
  if @tally(weakest).clean < terms_to_clear { return @aim_at(weakest) }
  if @knows_lets() { :mixed } else { @aim_at(:recursion) }
}

// The slip that the next term is set for, if there's one still to put right.
pub fn Progress.next_slip(self) -> Trap? {
  if @next_aim().trap() is some(trap) and @tally(trap).owed > 0 { trap } else { none }
}

// Until she does, terms for the other traps have no let.
pub fn Progress.knows_lets(self) -> Bool { @recursion.clean >= terms_to_clear }

// A trap is met in a small term at first, and again just after a slip. The let's always is.
pub fn Progress.level_for(self, aim: Aim) -> Level {
  trap = aim.trap() else return :large
  tally = @tally(trap)
  if trap is :recursion or tally.clean == 0 or tally.owed == terms_to_clear {
    :small
  } else {
    :medium
  }
}
