// How sentences refer to the parts of a term. What's between dollar signs is set as mathematics.
import ../rules/line { Line }
import ../rules/owner { Owner, owners_in }
import ../rules/term { Kind }

// As in "the second $x$", or "the $x$" if there's only one.
pub fn use_phrase(line: Line, index: Int) -> Text {
  names = line.uses.map(use => use.name)
  "the {position(names, index)}${names[index]}$"
}

pub table label(kind: Kind, name: Str) -> Text {
  :lambda | _ => "$λ{name}$"
  :let    | _ => "$let {name}$"
}

// A λx and a let x are told apart by their labels, so each is counted among its own kind.
pub fn binder_phrase(line: Line, index: Int) -> Text {
  labels = line.binders.map(binder => label(binder.kind, binder.name))
  "the {position(labels, index)}{labels[index]}"
}

// To start a sentence, as in "The second $λx$", or just "$λx$" if there's only one.
pub fn binder_subject(line: Line, index: Int) -> Text {
  labels = line.binders.map(binder => label(binder.kind, binder.name))
  which = position(labels, index)
  if which.is_empty() { labels[index] } else { "The {which}{labels[index]}" }
}

// A word that fits each of the line's binders.
pub fn binder_noun(line: Line) -> Str {
  if not line.has(:let) { return "λ" }
  if line.has(:lambda) { "binder" } else { "let" }
}

fn position(names: [Text], index: Int) -> Text {
  if names.count(name => name == names[index]) == 1 { return "" }
  "{ordinal(names[..=index].count(name => name == names[index]))} "
}

table ordinal(number: Int) -> Text {
  1    => "first"
  2    => "second"
  3    => "third"
  4    => "fourth"
  5    => "fifth"
  6    => "sixth"
  7    => "seventh"
  8    => "eighth"
  9    => "ninth"
  10   => "tenth"
  else => "{number}{ending(number / 10 % 10, number % 10)}"
}

table ending(tens: Int, ones: Int) -> Str {
  1 | _ => "th"
  _ | 1 => "st"
  _ | 2 => "nd"
  _ | 3 => "rd"
  _ | _ => "th"
}

pub fn link_phrase(line: Line, link: Owner?) -> Text {
  match link {
    some(:binder(index)) => "linked to {binder_phrase(line, index)}"
    some(:free) => "free"
    none => "not linked yet"
  }
}

// What a screen reader is given in place of the arrows.
pub fn describe_owners(line: Line) -> Text {
  var parts = List<Text>()
  for index, owner in owners_in(line) {
    parts.push("{use_phrase(line, index)} is {link_phrase(line, owner)}")
  }

  plain(parts.join(", "))
}

pub fn plain(sentence: Str) -> Text { sentence.replace("$", "") }
