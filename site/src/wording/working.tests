import ../rules/parse { parse }
import ../rules/samples { terms_of_size }
import ../rules/term { Kind }
import ./names { plain }

fn written(kind: Kind) -> Str {
  if kind is :let { "let " } else { "λ" }
}

// Reads a sentence as a student would, and returns the binders that it could be about.
fn binders_meant(line: Line, sentence: Str) -> List<Int> {
  subject = sentence.cut_text(" would capture").0
  kind: Kind = if subject.contains("λ") { :lambda } else { :let }
  (which, some(name)) = subject.cut_text(written(kind)) else panic("each is about a binder")
  namesakes = List
    .filled_by(line.binders.size, i => i)
    .filter(i => line.binders[i].kind == kind and line.binders[i].name == name)
  if which.is_empty() { return namesakes }

  expect namesakes.size > 1
  places = ["The first ", "The second ", "The third ", "The fourth ", "The fifth ", "The sixth "]
  [namesakes[places.find(which) else panic("a binder is picked out by its place")]]
}

test "each sentence about a renaming can only mean the binder that gets that name, on every small term" {
  set_time_limit(120s)
  for body in terms_of_size(each(1..=7)) {
    task = Substitution { body, name: "x", replacement: parse("y") }
    (line, apart) = (Line.of(body), Line.of(task.renamed_body()))
    var told = line.binders.map(binder => binder.name)
    for sentence in plain(about_renaming(task)).split('.') {
      if sentence.is_empty() { continue }
      meant = binders_meant(line, sentence.trim())
      expect meant.size == 1
      becomes = "becomes {written(line.binders[meant[0]].kind)}"
      told[meant[0]] = sentence.cut_text(becomes).1 else panic("it gives the new name")
    }

    expect told == apart.binders.map(binder => binder.name)
  }
}
