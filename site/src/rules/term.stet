// Lambda terms, as they're written.

// A letter, and then any digits and primes, as in x, y1 or z′.
pub type Name = Text

pub type Term =
  | use(Name)
  | lambda(Name, Term)
  | apply(Term, Term)
  | let(name: Name, definition: Term, body: Term)  // Its scope is just its body.

// The two ways to bind a name.
pub type Kind = lambda | let

// Whether some use of the name is outside the body of every binder that introduces it.
pub fn Term.has_free(self, name: Name) -> Bool {
  match self {
    :use(used) => used == name
    :lambda(binder, body) => binder != name and body.has_free(name)
    :apply(function, argument) => function.has_free(name) or argument.has_free(name)
    :let(binder, definition, body) =>
      definition.has_free(name) or (binder != name and body.has_free(name))
  }
}

// Whether the name is written anywhere in the term, as a use or as a binder.
pub fn Term.mentions(self, name: Name) -> Bool {
  claim if @has_free(name) { result }
  claim if result { name.size <= longest_name(self) }

  match self {
    :use(used) => used == name
    :lambda(binder, body) => binder == name or body.mentions(name)
    :apply(function, argument) => function.mentions(name) or argument.mentions(name)
    :let(binder, definition, body) =>
      binder == name or definition.mentions(name) or body.mentions(name)
  }
}

pub fn Term.has_let(self) -> Bool {
  match self {
    :use(_) => false
    :lambda(_, body) => body.has_let()
    :apply(function, argument) => function.has_let() or argument.has_let()
    :let(_, _, _) => true
  }
}

pub spec fn longest_name(term: Term) -> Int {
  match term {
    :use(used) => used.size
    :lambda(binder, body) => max(binder.size, longest_name(body))
    :apply(function, argument) => max(longest_name(function), longest_name(argument))
    :let(binder, definition, body) =>
      max(binder.size, max(longest_name(definition), longest_name(body)))
  }
}
