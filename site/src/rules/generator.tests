import ./diagnosis { diagnose }
import ./line { text_of }
import ./parse { max_length }
import ./slip { trap_behind }
import ./substitution { replace_free }

// A student who doesn't notice that an inner λ has the name that's being replaced.
fn ignoring_shadows(term: Term, name: Name, replacement: Term) -> Term {
  match term {
    :use(_) => replace_free(term, name, replacement)
    :lambda(binder, body) => :lambda(binder, ignoring_shadows(body, name, replacement))
    :apply(function, argument) => :apply(
      ignoring_shadows(function, name, replacement),
      ignoring_shadows(argument, name, replacement),
    )
  }
}

// A student who thinks that a λ protects only the first thing after its dot.
fn ending_scopes_early(term: Term, name: Name, replacement: Term, is_protected: Bool) -> Term {
  match term {
    :use(_) => if is_protected { term } else { replace_free(term, name, replacement) }
    :lambda(binder, body) =>
      :lambda(binder, ending_scopes_early(body, name, replacement, is_protected or binder == name))
    :apply(function, argument) => :apply(
      ending_scopes_early(function, name, replacement, is_protected),
      ending_scopes_early(argument, name, replacement, false),
    )
  }
}

fn answer_of_one_who_falls_for(trap: Trap, task: Substitution) -> Term {
  match trap {
    :shadowing => ignoring_shadows(task.body, task.name, task.replacement)
    :scope => ending_scopes_early(task.body, task.name, task.replacement, false)
    :capture => task.careless_result()
  }
}

test "a student who has the habit that a term aims at is caught, and told which it is" {
  trap: Trap = each(:shadowing, :scope, :capture)
  level: Level = each(:small, :medium, :large)
  for seed in 0..40 {
    task = generate(:only(trap), level, seed).task
    findings = diagnose(task, answer_of_one_who_falls_for(trap, task))
    expect findings.any(finding => trap_behind(finding.slip) == some(trap))
  }
}

test "terms are small and varied, and their answers can be typed" {
  aim: Aim = each(:only(:shadowing), :only(:scope), :only(:capture), :mixed)
  level: Level = each(:small, :medium, :large)
  var seen = Set<Text>()
  for seed in 0..40 {
    task = generate(aim, level, seed).task
    line = Line.of(task.body)
    expect line.binders.size <= 4 and line.uses.size <= 6
    expect text_of(task.result()).char_count() <= max_length
    seen.add(text_of(task.body))
  }

  expect seen.size >= 30
}
