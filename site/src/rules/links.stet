// Marks the arrows that a student has drawn.
import ./binding_laws
import ./line { Line, Use }
import ./owner { Owner, owner_of }
import ./trap { Trap }

// What's wrong with one arrow. The numbers are binders.
pub type LinkSlip =
  | shadowed(chosen: Int, owner: Int)      // The binder is in reach, but a nearer one hides it.
  | cut_short(owner: Int)                  // A bound use was marked free.
  | captured(chosen: Int)                  // A free use was tied to a binder that doesn't reach it.
  | out_of_scope(chosen: Int, owner: Int)  // So was a use that another binder owns.
  | other_name(chosen: Int)
  | recursive(chosen: Int)  // A use in a let's definition was tied to that let.

pub data WrongLink { key use: Int, slip: LinkSlip }

pub table trap_behind(slip: LinkSlip) -> Trap? {
  :shadowed(_, _) => :shadowing
  :cut_short(_)   => :scope
  :captured(_)    => :capture
  :recursive(_)   => :recursion
  else            => none
}

// `links` has the student's choice for each use, from left to right.
pub fn wrong_links(line: Line, links: [Owner]) -> List<WrongLink> {
  require links.size == line.uses.size
  claim result.is_empty() == every index, use in line.uses { links[index] == owner_of(line, use) }
  claim every found in result {
    0 <= found.use < links.size and links[found.use] != owner_of(line, line.uses[found.use])
  }

  claim every index, use in line.uses {
    links[index] == owner_of(line, use) or any found in result { found.use == index }
  }

  var wrong = List<WrongLink>()
  for index, use in line.uses {
    if slip_in(line, use, links[index]) is some(slip) { wrong.push(WrongLink { use: index, slip }) }
  }

  wrong
}

fn slip_in(line: Line, use: Use, link: Owner) -> LinkSlip? {
  claim (result is none) == (link == owner_of(line, use))

  match (link, owner_of(line, use)) {
    (:free, :free) => none
    (:free, :binder(owner)) => :cut_short(owner)
    (:binder(chosen), :binder(owner)) if chosen == owner => none
    (:binder(chosen), _) if line.binders[chosen].name != use.name => :other_name(chosen)
    (:binder(chosen), _) if line.binders[chosen].seems_to_own(use) => :recursive(chosen)
    (:binder(chosen), :free) => :captured(chosen)
    (:binder(chosen), :binder(owner)) if line.binders[chosen].covers(use) =>
      :shadowed(chosen, owner)
    (:binder(chosen), :binder(owner)) => :out_of_scope(chosen, owner)
  }
}
