// What a worked substitution points at in each of its steps.
import ./diagnosis { diagnose }
import ./line { Line }
import ./owner { owner_of }
import ./substitution { Substitution }
import ./term { Name }

pub data Renaming { binder: Int, from: Name, to: Name }

// The uses in the body that are to be replaced.
pub fn targets(task: Substitution) -> List<Int> {
  line = Line.of(task.body)
  var found = List<Int>()
  for index, use in line.uses {
    if use.name == task.name and owner_of(line, use) is :free { found.push(index) }
  }

  found
}

// The binders that have to be renamed first, from left to right.
pub fn renamings(task: Substitution) -> List<Renaming> {
  after = Line.of(task.renamed_body()).binders
  var found = List<Renaming>()
  for index, binder in Line.of(task.body).binders {
    if after[index].name != binder.name {
      found.push(Renaming { binder: index, from: binder.name, to: after[index].name })
    }
  }

  found
}

// The uses in the result that came from the replacement.
pub fn inserted(task: Substitution) -> List<Int> {
  size = Line.of(task.replacement).uses.size
  var found = List<Int>()
  for earlier, target in targets(task) {
    first = target + earlier * (size - 1)
    for use in first..first + size { found.push(use) }
  }

  found
}

// The uses in the careless result that should have been free.
pub fn captured(task: Substitution) -> List<Int> {
  diagnose(task, task.careless_result()).flat_map(finding => finding.uses)
}
