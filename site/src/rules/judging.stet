// What makes a term good enough to set.
import ./aim { Aim }
import ./binding_laws
import ./habit_laws { binds }
import ./line { Line }
import ./owner { owner_of, owners_in }
import ./problem { invites_slip_in_renaming, traps_in }
import ./shape { are_equivalent }
import ./substitution { Substitution }
import ./trap { Trap }
import ./working

// The order only matters for speed. Most terms fail one of the first few tests.
pub fn is_good_term(task: Substitution, aim: Aim, wants_a_let: Bool) -> Bool {
  if not task.body.has_free(task.name) or task.body.has_let() != wants_a_let { return false }
  if aim is :renaming(trap) and not has_just_this_renaming(task, trap) { return false }

  traps = traps_in(task)
  are_on_target(traps, aim)
    and defeats_find_and_replace(task)
    and is_tempting(task, traps)
    and tells_slips_apart(task)
    and keeps_lets_apart(task, traps)
}

// With only one binder to rename, a mistake in renaming it can't be mixed up with a capture by
// another.
fn has_just_this_renaming(task: Substitution, trap: Trap) -> Bool {
  task.risks_capture()
    and invites_slip_in_renaming(task, trap)
    and working.renamings(task).size == 1
}

fn are_on_target(traps: [Trap], aim: Aim) -> Bool {
  match aim {
    :only(trap) => traps == [trap]
    :renaming(trap) => traps == Trap.all.filter(it => it == trap or it is :capture)
    :mixed => traps.size >= 2
  }
}

fn defeats_find_and_replace(task: Substitution) -> Bool {
  not are_equivalent(task.find_and_replace_result(), task.result())
}

// Whether each trap can be fallen into both while linking and while substituting. Every binder has
// to own something, or the arrows could be drawn without thinking.
fn is_tempting(task: Substitution, traps: [Trap]) -> Bool {
  claim if result and traps.has(:shadowing) { binds(task.body, task.name) }

  line = Line.of(task.body)
  owners = owners_in(line)
  var binds_target = false, has_free_lookalike = false
  for index, use in line.uses {
    invariant if binds_target { binds(task.body, task.name) }

    proof binding_laws.arrows_follow_the_tree(line, task.body, index)
    if owners[index] is :free {
      // Linking it to a let that it helps to define would be the let's trap, and not a capture.
      if line.binders.any(binder => binder.name == use.name and not binder.seems_to_own(use)) {
        has_free_lookalike = true
      }
    } else if use.name == task.name {
      binds_target = true
    }
  }

  busy_binders = Set.of(owners.filter(owner => owner is not :free)).size
  busy_binders == line.binders.size
    and line.uses.any(use => use.name != task.name)
    and (binds_target or not traps.has(:shadowing))
    and (has_free_lookalike or not traps.has(:capture))
}

// Whether someone who ends scopes too soon can't be taken for someone who overlooks shadowing.
fn tells_slips_apart(task: Substitution) -> Bool {
  line = Line.of(task.body)
  var has_spared_a_target = false
  for use in line.uses {
    rivals = line.binders.filter(binder => binder.could_own(use))
    owner = rivals.last() else continue
    if not line.uses.any(other => owner.dot < other.at < use.at) {
      if use.name == task.name { has_spared_a_target = true }
      continue
    }

    // She thinks that the owner's scope is over by now. In her answer, that's sure to show as such
    // if she has spared an earlier use.
    if use.name == task.name and not has_spared_a_target { return false }

    // In her arrows, it only shows if the outer binders seem to be over too. One whose body starts
    // with a name does, but one that starts with a parenthesis or a binder may not.
    for outer in rivals[..rivals.size - 1] {
      if line.tokens[outer.dot + 1] is not :use(_) { return false }
    }
  }

  true
}

// Whether taking a let as recursive can only go wrong in a term that has that trap, and only at a
// free use. At a bound one, she could be taken for someone who left it behind in a renaming.
fn keeps_lets_apart(task: Substitution, traps: [Trap]) -> Bool {
  line = Line.of(task.body)
  line.uses
    .filter(use => line.binders.any(binder => binder.seems_to_own(use)))
    .all(use => traps.has(:recursion) and owner_of(line, use) is :free)
}

// Whether a let is the binder that shadows, is cut short or captures.
pub fn has_let_at_fault(task: Substitution, traps: [Trap]) -> Bool {
  line = Line.of(task.body)
  for index, binder in line.binders {
    if binder.kind is not :let { continue }

    is_cut = binder.name == task.name and owners_in(line).count(it => it == :binder(index)) > 1
    shadows = line.binders.any(it => it.name == binder.name and it.dot < binder.at < it.end)
    if shadows or (is_cut and traps.has(:scope)) { return true }
  }

  working.renamings(task).any(it => line.binders[it.binder].kind is :let)
}
