// What the page says about a wrong arrow.
import ../rules/line { Line }
import ../rules/links { LinkSlip, WrongLink, trap_behind }
import ../rules/owner { owner_of }
import ./names { binder_phrase, link_phrase, use_phrase }

pub fn title(slip: LinkSlip) -> Text {
  if trap_behind(slip) is some(trap) { return trap.title }
  if slip is :other_name(_) { "A different name" } else { "Out of scope" }
}

pub fn explain(line: Line, wrong: WrongLink) -> Text {
  use = use_phrase(line, wrong.use)
  name = line.uses[wrong.use].name
  namesake = if line.has(:let) { "binder of ${name}$" } else { "$λ{name}$" }
  match wrong.slip {
    :shadowed(chosen, owner) =>
      "You linked {use} to {binder_phrase(line, chosen)}, but {binder_phrase(line, owner)} is "
        + "nearer and hides it. The innermost binder of a name wins."
    :cut_short(owner) =>
      "You marked {use} free, but {binder_phrase(line, owner)} still owns it. That binder’s "
        + "scope runs on {scope_end(line, owner)}."
    :captured(chosen) =>
      "You linked {use} to {binder_phrase(line, chosen)}, but it’s outside that binder’s scope. "
        + "No {namesake} encloses it, so it’s free."
    :out_of_scope(chosen, owner) =>
      "You linked {use} to {binder_phrase(line, chosen)}, but it’s outside that binder’s scope. "
        + "It belongs to {binder_phrase(line, owner)}."
    :other_name(chosen) =>
      "You linked {use} to {binder_phrase(line, chosen)}, but only a {namesake} can own it."
    :recursive(chosen) =>
      "You linked {use} to {binder_phrase(line, chosen)}, but it’s in that let’s own definition. "
        + "A let owns only what follows its $in$, so this use is "
        + "{link_phrase(line, owner_of(line, line.uses[wrong.use]))}."
  }
}

fn scope_end(line: Line, binder: Int) -> Text {
  match line.tokens.get(line.binders[binder].end) {
    none => "to the end of the term"
    some(:word_in) => "to the end of the definition that it’s in"
    else => "until the parentheses around it close"
  }
}
