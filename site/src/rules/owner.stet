// Which binder owns a use.
import ./line { Binder, Line, Use }

pub type Owner = free | binder(index: Int)

// A binder owns a use if the use has its name and is in its scope, and the same isn't true of a
// binder further in.
spec fn owns(line: Line, index: Int, use: Use) -> Bool {
  0 <= index < line.binders.size
    and is_in_reach(line.binders[index], use)
    and every inner in index + 1..line.binders.size { not is_in_reach(line.binders[inner], use) }
}

spec fn is_in_reach(binder: Binder, use: Use) -> Bool {
  binder.name == use.name and binder.dot < use.at < binder.end
}

pub fn owner_of(line: Line, use: Use) -> Owner {
  // Every use has exactly one binder or is free.
  claim every index: Int { owns(line, index, use) == (result == :binder(index)) }
  claim (result is :free) == every binder in line.binders { not is_in_reach(binder, use) }

  nearest = line.binders.find_last_where(binder => binder.could_own(use)) else return :free
  :binder(nearest)
}

// The owner of each use, from left to right.
pub fn owners_in(line: Line) -> List<Owner> { line.uses.map(use => owner_of(line, use)) }
