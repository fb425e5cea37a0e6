// A substitution to practise on, and the traps that it has in it.
import ./binding
import ./binding_laws { is_right_arrow }
import ./line { Line, lays_out, text_of }
import ./owner { owner_of, owners_in }
import ./parse { max_length, parse_name, try_parse }
import ./shape { are_equivalent }
import ./substitution { Substitution }
import ./substitution_laws
import ./term { Name, Term }
import ./trap { Trap }
import ./trap_laws {
  can_be_cut, has_recursion, has_renaming_for, has_scope_to_cut, has_shadowing, is_hidden_from,
  is_target_in, seems_recursive,
}

pub type Source =
  | generated
  | for_renaming(Trap)  // It was generated for a slip that she made at this trap while renaming.
  | own  // It comes from a screen that shows its answer, or from an address that she can reload.

pub type Problem {
  pub readonly task: Substitution,
  pub readonly source: Source,
  pub readonly answer: Term,
  pub readonly traps: List<Trap>,
}
  claim @answer == @task.result()
  // A term that's set to test capture always gives a different result under careless substitution.
  claim @traps.has(:capture) == not are_equivalent(@task.careless_result(), @answer)
  claim @traps.has(:shadowing) == has_shadowing(@task.body)
  claim @traps.has(:scope) == has_scope_to_cut(@task.body, @task.name)
  claim @traps.has(:recursion) == has_recursion(@task.body, @task.name)
  claim every trap: Trap { @traps.count(other => other == trap) <= 1 }
  claim if @source is :for_renaming(trap) { has_renaming_for(@task, trap) }
  // On a term that the page sets, changing the name everywhere never gives a right answer.
  claim @source is :own or not are_equivalent(@task.find_and_replace_result(), @answer)

pub fn Problem.new(task: Substitution, source: Source) -> Problem {
  proved require if source is :for_renaming(trap) { has_renaming_for(task, trap) }
  proved require source is :own or not are_equivalent(task.find_and_replace_result(), task.result())
  claim result.task == task and result.source == source

  proof substitution_laws.carelessness_shows(task)
  Problem { task, source, answer: task.result(), traps: traps_in(task) }
}

pub fn traps_in(task: Substitution) -> List<Trap> {
  line = Line.of(task.body)
  var traps = List<Trap>()
  if has_hidden_binder(line, task.body) { traps.push(:shadowing) }
  if has_long_scope(line, task.body, task.name) { traps.push(:scope) }
  if task.risks_capture() { traps.push(:capture) }
  if has_target_in_its_let(line, task.body, task.name) { traps.push(:recursion) }
  traps
}

// Whether some use is in the scope of two binders of its name.
fn has_hidden_binder(line: Line, term: Term) -> Bool {
  proved require lays_out(line, term)
  claim result == has_shadowing(term)

  line.uses.any(use => line.binders.count(binder => binder.could_own(use)) > 1)
}

// Whether a binder of this name owns the use right after its dot, and another later on. Someone
// who ends its scope too soon then spares the first and replaces the second, which tells that slip
// apart from not noticing the binder at all.
fn has_long_scope(line: Line, term: Term, name: Name) -> Bool {
  proved require lays_out(line, term)
  claim result == has_scope_to_cut(term, name)

  owners = owners_in(line)
  prove every use, found in owners { is_right_arrow(term, use, found) } by {
    binding_laws.arrows_follow_the_tree(line, term, use)
  }

  for index, binder in line.binders {
    invariant every earlier in 0..index { not can_be_cut(term, earlier, name) }

    starts_with_use = line.uses.any(use => use.at == binder.dot + 1 and use.name == name)
    proof trap_laws.counting_owners(term, owners, index)
    if binder.name == name and starts_with_use and owners.count(it => it == :binder(index)) > 1 {
      return true
    }
  }

  false
}

// Whether a let of this name has a free use of it in its definition.
fn has_target_in_its_let(line: Line, term: Term, name: Name) -> Bool {
  proved require lays_out(line, term)
  claim result == has_recursion(term, name)

  for index, binder in line.binders {
    if binder.name == name and has_free_namesake(line, term, index) { return true }
  }

  false
}

fn has_free_namesake(line: Line, term: Term, binder: Int) -> Bool {
  proved require lays_out(line, term) and 0 <= binder < line.binders.size
  claim result == seems_recursive(term, binder)

  for index, use in line.uses {
    proof binding_laws.arrows_follow_the_tree(line, term, index)
    if line.binders[binder].seems_to_own(use) and owner_of(line, use) is :free { return true }
  }

  false
}

// Whether some binder has to be renamed, and leaves room for a slip at this trap in doing so.
pub fn invites_slip_in_renaming(task: Substitution, trap: Trap) -> Bool {
  claim result == has_renaming_for(task, trap)

  line = Line.of(task.body)
  owners = owners_in(line)
  prove every use, found in owners { is_right_arrow(task.body, use, found) } by {
    binding_laws.arrows_follow_the_tree(line, task.body, use)
  }

  for index, binder in line.binders {
    var covers_a_target = false, is_hidden = false
    for number, use in line.uses {
      invariant covers_a_target == any earlier in 0..number { is_target_in(task, index, earlier) }
      invariant is_hidden == any earlier in 0..number { is_hidden_from(task.body, index, earlier) }

      is_target = use.name == task.name and owners[number] is :free
      if is_target and binder.covers(use) { covers_a_target = true }
      if binder.could_own(use) and owners[number] != :binder(index) { is_hidden = true }
    }

    proof trap_laws.counting_owners(task.body, owners, index)
    has_room = match trap {
      :scope => owners.count(it => it == :binder(index)) > 1
      :shadowing => is_hidden
      :capture => true
      :recursion => has_free_namesake(line, task.body, index) and owners.has(:binder(index))
    }

    if task.replacement.has_free(binder.name) and covers_a_target and has_room { return true }
  }

  false
}

// Each binder has a digit for its key.
pub const most_binders = 9

// A problem of someone's own. It's none if the texts can't be read, or are too much to drill on.
pub fn Problem.read(body: Str, name: Str, replacement: Str) -> Problem? {
  claim if result is some(problem) { binding.binder_count(problem.task.body) <= most_binders }
  claim if result is some(problem) { problem.source is :own }

  task = Substitution {
    body: try try_parse(body),
    name: parse_name(name) catch _ { return none },
    replacement: try try_parse(replacement),
  }

  if Line.of(task.body).binders.size > most_binders { return none }

  // The answer has to be typed, and the rest has to be read back from the address once it's tidied.
  for term in [task.body, task.replacement, task.result()] {
    if text_of(term).char_count() > max_length { return none }
  }

  Problem(task, :own)
}
