// Sentences with mathematics in them.

// What's between dollar signs is set as mathematics.
pub view Prose(text: Str) {
  for index, part in text.split('$').list() key index {
    if index % 2 == 0 { {part} } else { <Math text={part}/> }
  }
}

// Names are in italics, and everything else is upright.
pub view Math(text: Str) {
  <span class="math">
    for index, character in text.chars.list() key index {
      if character is 'a'..='z' | 'A'..='Z' { <var>"{character}"</var> } else { "{character}" }
    }
  </span>
}
