// What the page says about a wrong substitution.
import ../rules/line { Line, text_of }
import ../rules/slip { Slip, trap_behind }
import ../rules/substitution { Substitution }
import ./names { binder_noun, label }

pub fn title(slip: Slip) -> Text {
  if trap_behind(slip) is some(trap) { return trap.title }
  match slip {
    :missed(_) => "A free use was missed"
    :renamed_free(_, _) => "A free name was changed"
    :wrong_name(_, _) => "A different name"
    :ran_on(_, _) | :regrouped => "Check the parentheses"
    else => "A different term"
  }
}

pub fn explain(task: Substitution, slip: Slip) -> Text {
  replacement = "${text_of(task.replacement)}$"
  match slip {
    :captured(kind, name) =>
      "What you put in for ${task.name}$ has landed under {label(kind, name)}, which now owns a "
        + "name that was free. Rename that binder and its own uses first, and then substitute."
    :captured_by_new_name(kind, name, old_name) =>
      "You renamed {label(kind, old_name)} to {label(kind, name)}, but there’s a free ${name}$ in "
        + "its body, which it now owns. Choose a name that isn’t in use."
    :replaced_bound(kind, name) =>
      "You replaced a use of ${name}$ that a {label(kind, name)} owns. That binder hides the "
        + "${name}$ that’s being substituted for, so its body stays as it is."
    :hidden_by_new_name(outer, inner, name) => {
      other = if outer == inner { "another" } else { "a {label(outer, name)}" }
      "Your renaming put one {label(inner, name)} inside {other}, and the inner one has taken a "
        + "use from the outer. Give them different names."
    }
    :renamed_for_outer(outer, inner, name, written) =>
      "You renamed an outer {label(outer, name)} to {label(outer, written)}, and with it a use "
        + "that an inner {label(inner, name)} owns. A renaming stops where another binder of that "
        + "name hides it."
    :replaced_late(kind, name) =>
      "You rightly left one bound ${name}$ alone, but replaced another that a {label(kind, name)} "
        + "still owns. A binder’s scope runs as far right as it can."
    :left_behind(kind, name, new_name) =>
      "You renamed {label(kind, name)} to {label(kind, new_name)}, but left behind a use of "
        + "${name}$ that it owned. A renaming has to reach the end of the binder’s scope."
    :closed_early(kind, binder) =>
      "Your parentheses close {label(kind, binder)} before the end of its body. A binder’s scope "
        + "runs as far right as it can."
    :missed_in_definition(name) =>
      "You left a free ${name}$ in the definition of a $let {name}$. A let owns only what follows "
        + "its $in$, so this use becomes {replacement}."
    :renamed_in_definition(name, new_name) =>
      "You renamed $let {name}$ to $let {new_name}$, and with it a use of ${name}$ in its own "
        + "definition. A let owns only what follows its $in$, so its renaming starts there."
    :ran_on(kind, binder) =>
      "In your answer {label(kind, binder)} swallows what comes after its body. Put parentheses "
        + "round it."
    :missed(name) =>
      "A free ${name}$ is still there. No binder owns it, so it becomes {replacement}."
    :renamed_free(name, written) =>
      "You wrote ${written}$ for the free name ${name}$. Only bound names may be renamed."
    :wrong_name(name, written) => "You wrote ${written}$ where ${name}$ belongs."
    :regrouped =>
      "Your applications are grouped differently. They group to the left, so an argument that’s "
        + "more than one name needs parentheses."
    :unrecognized =>
      "Your answer isn’t built like the term. Keep every {binder_noun(Line.of(task.body))} and "
        + "every application, and put {replacement} in place of each free ${task.name}$."
  }
}

// As in "(λy. x y)[x := y]".
pub fn question(task: Substitution) -> Text {
  body = if task.body is :use(name) { name } else { "({text_of(task.body)})" }
  "{body}[{task.name} := {text_of(task.replacement)}]"
}
