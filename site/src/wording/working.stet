// The captions of a worked substitution.
import ../rules/line { Line, text_of }
import ../rules/substitution { Substitution }
import ../rules/working
import ./names { binder_subject, label }

pub fn about_targets(task: Substitution) -> Text {
  free = working.targets(task).size
  bound = Line.of(task.body).uses.count(use => use.name == task.name) - free
  if free == 0 {
    return "There’s no free ${task.name}$, so there’s nothing to replace."
  }

  found = if free == 1 {
    "One use of ${task.name}$ is free."
  } else {
    "{free} uses of ${task.name}$ are free."
  }

  match bound {
    0 => found
    1 => "{found} The other is bound, and stays."
    else => "{found} The other {bound} are bound, and stay."
  }
}

pub fn about_renaming(task: Substitution) -> Text {
  line = Line.of(task.body)
  working.renamings(task)
    .map(
      it => "{binder_subject(line, it.binder)} would capture the incoming ${it.from}$, so it "
        + "becomes {label(line.binders[it.binder].kind, it.to)}."
    )
    .join(" ")
}

pub fn about_result(task: Substitution) -> Text {
  if working.targets(task).is_empty() { return "The term stays as it is." }

  replacement = "${text_of(task.replacement)}$"
  if task.risks_capture() {
    "Now {replacement} can go in, and what’s free in it stays free."
  } else {
    "No binder is in the way, so {replacement} goes straight in."
  }
}
