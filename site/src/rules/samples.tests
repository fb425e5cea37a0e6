// Generated terms for tests. They have only three names, so that names collide all the time.
import ./term { Term }

pub type Letter = x | y | z

pub type Sample =
  | use(Letter)
  | lambda(Letter, Sample)
  | apply(Sample, Sample)
  | let(Letter, Sample, Sample)

pub fn Sample.term(self) -> Term {
  match self {
    :use(letter) => :use(letter.name)
    :lambda(letter, body) => :lambda(letter.name, body.term())
    :apply(function, argument) => :apply(function.term(), argument.term())
    :let(letter, definition, body) => :let(letter.name, definition.term(), body.term())
  }
}

// Every term with exactly this many uses, λs, lets and applications, over the names x and y.
pub fn terms_of_size(size: Int) -> List<Term> {
  if size == 1 { return [:use("x"), :use("y")] }

  var terms = List<Term>()
  for body in terms_of_size(size - 1) {
    terms.push(:lambda("x", body))
    terms.push(:lambda("y", body))
  }

  for left in 1..size - 1 {
    for first in terms_of_size(left) {
      for second in terms_of_size(size - 1 - left) {
        terms.push(:apply(first, second))
        terms.push(:let("x", first, second))
        terms.push(:let("y", first, second))
      }
    }
  }

  terms
}
