import ./owner { owners_in }
import ./parse { parse }
import ./samples { terms_of_size }
import ./substitution { replace_free }
import ./term { Term }

fn uses_named(term: Term, name: Str) -> List<Int> {
  uses = Line.of(term).uses
  List.filled_by(uses.size, index => index).filter(index => uses[index].name == name)
}

// A name that's in no term shows where the replacement's uses end up.
test "the worked pictures point at the right uses and binders, on every small term" {
  (text, traced) = each(("y", "t"), ("y z y", "t t t"), ("λy. y x", "λt. t t"))
  for body in terms_of_size(each(1..=6)) {
    task = Substitution { body, name: "x", replacement: parse(text) }
    expect targets(task) == uses_named(replace_free(body, "x", :use("t")), "t")
    expect inserted(task) == uses_named(replace_free(body, "x", parse(traced)), "t")

    right = owners_in(Line.of(task.result()))
    careless = owners_in(Line.of(task.careless_result()))
    expect captured(task).sorted() == inserted(task).filter(use => careless[use] != right[use])

    expect renamings(task).is_empty() == not task.risks_capture()
    for renaming in renamings(task) {
      expect task.replacement.has_free(renaming.from) and not body.mentions(renaming.to)
    }
  }
}
