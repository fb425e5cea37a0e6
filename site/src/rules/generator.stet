// Makes up problems. It has growing.stet grow terms at random, until judging.stet accepts one.
import random { Rng }
import ./aim { Aim, Level }
import ./growing { Lets, random_names, random_task }
import ./habit_laws { binds, result_ignoring_binders, result_with_short_scopes }
import ./judging { has_let_at_fault, is_good_term }
import ./problem { Problem, Source }
import ./shape { are_equivalent }
import ./trap { Trap }
import ./trap_laws { has_recursion, has_renaming_for }

// A term for the let's trap always has a let. With `knows_lets`, so do half of the others.
pub fn generate(aim: Aim, level: Level, seed: Int, knows_lets: Bool = false) -> Problem {
  claim match aim {
    :only(trap) => result.traps == [trap]
    :renaming(trap) => every other: Trap {
      result.traps.has(other) == (other == trap or other is :capture)
    }
    :mixed => result.traps.size >= 2
  }

  claim if aim is :only(:capture) | :renaming(_) {
    not are_equivalent(result.task.careless_result(), result.answer)
  }

  claim if aim == :only(:shadowing) {
    not are_equivalent(result_ignoring_binders(result.task), result.answer)
  }

  claim if aim == :only(:scope) {
    not are_equivalent(result_with_short_scopes(result.task), result.answer)
  }

  // recursion_laws.stet proves that leaving the x in that let's definition gives a wrong answer.
  claim if aim.trap() == some(Trap.recursion) { has_recursion(result.task.body, result.task.name) }
  claim result.task.replacement != :use(result.task.name)

  // That file and slip_in_renaming_laws.stet prove the same of each slip in a renaming.
  claim if aim is :renaming(trap) { has_renaming_for(result.task, trap) }
  claim if result.traps.has(:shadowing) { binds(result.task.body, result.task.name) }
  claim result.task.body.has_free(result.task.name)
  claim if not knows_lets and aim.trap() != some(Trap.recursion) {
    not result.task.body.has_let() and not result.task.replacement.has_let()
  }

  claim result.source
    == if aim is :renaming(trap) { Source.for_renaming(trap) } else { Source.generated }

  var rng = random.new(seed)
  names = random_names(edit rng)
  source: Source = if aim is :renaming(trap) { :for_renaming(trap) } else { :generated }
  lets = choose_lets(edit rng, aim, knows_lets)
  loop {
    task = random_task(edit rng, names, aim, level, lets)
    if not is_good_term(task, aim, lets is not :absent) { continue }

    // Left to chance, a let is mostly a bystander, so some of those terms are passed over.
    problem = Problem(task, source)
    if lets is :plain and not has_let_at_fault(task, problem.traps) and rng.chance(0.6) { continue }

    proof if aim == :only(:shadowing) { habit_laws.ignoring_binders_shows(task) }
    proof if aim == :only(:scope) { habit_laws.short_scopes_show(task) }
    return problem
  }
}

fn choose_lets(edit rng: Rng, aim: Aim, knows_lets: Bool) -> Lets {
  if aim.trap() == some(Trap.recursion) { return :tempting }
  if knows_lets and rng.chance(0.5) { :plain } else { :absent }
}
