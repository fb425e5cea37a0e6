// How sentences refer to the parts of a term. What's between dollar signs is set as mathematics.
import ../rules/line { Line }
import ../rules/owner { Owner, owners_in }

// As in "the second $x$", or "the $x$" if there's only one.
pub fn use_phrase(line: Line, index: Int) -> Text {
  names = line.uses.map(use => use.name)
  "the {position(names, index)}${names[index]}$"
}

pub fn binder_phrase(line: Line, index: Int) -> Text {
  names = line.binders.map(binder => binder.name)
  "the {position(names, index)}$λ{names[index]}$"
}

// To start a sentence, as in "The second $λx$", or just "$λx$" if there's only one.
pub fn binder_subject(line: Line, index: Int) -> Text {
  names = line.binders.map(binder => binder.name)
  which = position(names, index)
  if which.is_empty() { "$λ{names[index]}$" } else { "The {which}$λ{names[index]}$" }
}

fn position(names: [Text], index: Int) -> Text {
  if names.count(name => name == names[index]) == 1 { return "" }
  "{ordinal(names[..=index].count(name => name == names[index]))} "
}

table ordinal(number: Int) -> Text {
  1    => "first"
  2    => "second"
  3    => "third"
  4    => "fourth"
  5    => "fifth"
  6    => "sixth"
  else => "no. {number}"
}

pub fn link_phrase(line: Line, link: Owner?) -> Text {
  match link {
    some(:binder(index)) => "linked to {binder_phrase(line, index)}"
    some(:free) => "free"
    none => "not linked yet"
  }
}

// What a screen reader is given in place of the arrows.
pub fn describe_owners(line: Line) -> Text {
  var parts = List<Text>()
  for index, owner in owners_in(line) {
    parts.push("{use_phrase(line, index)} is {link_phrase(line, owner)}")
  }

  plain(parts.join(", "))
}

pub fn plain(sentence: Str) -> Text { sentence.replace("$", "") }
