// Sentences with mathematics in them.

// What's between dollar signs is set as mathematics.
pub view Prose(text: Str) {
  for index, part in text.split('$').list() key index {
    if index % 2 == 0 { {part} } else { <Math text={part}/> }
  }
}

// Names are in italics, and everything else is upright.
pub view Math(text: Str) {
  characters = text.chars.list()

  <span class="math">
    for index, character in characters key index {
      if is_name(characters, index) { <var>"{character}"</var> } else { "{character}" }
    }
  </span>
}

// The page spaces its names out, so letters that touch are a keyword.
fn is_name(characters: [Char], index: Int) -> Bool {
  is_letter(characters.get(index))
    and not is_letter(characters.get(index - 1))
    and not is_letter(characters.get(index + 1))
}

fn is_letter(character: Char?) -> Bool { character is some('a'..='z' | 'A'..='Z') }
