// What the record can ask of the generator.
import ./trap { Trap }

// A term for a slip in a renaming has that slip's trap, and a capture to make her rename.
pub type Aim = only(Trap) | renaming(Trap) | mixed

pub fn Aim.trap(self) -> Trap? {
  if self is :only(trap) | :renaming(trap) { trap } else { none }
}

pub type Level = small | medium | large
