// What scope and ownership mean in a term's tree, for the claims about lines, arrows and traps.
// Binders and uses are each numbered from left to right, starting at 0. So a let comes first, then
// what's in its definition, and then what's in its body.
import ./term { Name, Term }

pub spec fn use_count(term: Term) -> Int {
  claim result >= 1

  match term {
    :use(_) => 1
    :lambda(_, body) => use_count(body)
    :apply(function, argument) => use_count(function) + use_count(argument)
    :let(_, definition, body) => use_count(definition) + use_count(body)
  }
}

pub spec fn binder_count(term: Term) -> Int {
  claim result >= 0

  match term {
    :use(_) => 0
    :lambda(_, body) => binder_count(body) + 1
    :apply(function, argument) => binder_count(function) + binder_count(argument)
    :let(_, definition, body) => 1 + binder_count(definition) + binder_count(body)
  }
}

pub spec fn use_name(term: Term, use: Int) -> Name {
  match term {
    :use(name) => name
    :lambda(_, body) => use_name(body, use)
    :apply(function, _) if use < use_count(function) => use_name(function, use)
    :apply(function, argument) => use_name(argument, use - use_count(function))
    :let(_, definition, _) if use < use_count(definition) => use_name(definition, use)
    :let(_, definition, body) => use_name(body, use - use_count(definition))
  }
}

pub spec fn binder_name(term: Term, binder: Int) -> Name {
  claim result.size <= Size.max_items()  // So it can be passed to ordinary code.

  match term {
    :use(_) => ""
    :lambda(name, body) => if binder == 0 { name } else { binder_name(body, binder - 1) }
    :apply(function, _) if binder < binder_count(function) => binder_name(function, binder)
    :apply(function, argument) => binder_name(argument, binder - binder_count(function))
    :let(name, _, _) if binder == 0 => name
    :let(_, definition, _) if binder <= binder_count(definition) =>
      binder_name(definition, binder - 1)
    :let(_, definition, body) => binder_name(body, binder - 1 - binder_count(definition))
  }
}

// Whether the use is in that binder's body.
pub spec fn encloses(term: Term, binder: Int, use: Int) -> Bool {
  claim if result { 0 <= binder < binder_count(term) }

  match term {
    :use(_) => false
    :lambda(_, body) => binder == 0 or encloses(body, binder - 1, use)
    :apply(function, _) if use < use_count(function) => encloses(function, binder, use)
    :apply(function, argument) =>
      encloses(argument, binder - binder_count(function), use - use_count(function))
    :let(_, definition, _) if use < use_count(definition) => encloses(definition, binder - 1, use)
    :let(_, definition, body) => binder == 0
      or encloses(body, binder - 1 - binder_count(definition), use - use_count(definition))
  }
}

// Whether that binder is a let, and the use is in its definition.
pub spec fn defines(term: Term, binder: Int, use: Int) -> Bool {
  claim if result { 0 <= binder < binder_count(term) }

  match term {
    :use(_) => false
    :lambda(_, body) => defines(body, binder - 1, use)
    :apply(function, _) if use < use_count(function) => defines(function, binder, use)
    :apply(function, argument) =>
      defines(argument, binder - binder_count(function), use - use_count(function))
    :let(_, definition, _) if use < use_count(definition) =>
      binder == 0 or defines(definition, binder - 1, use)
    :let(_, definition, body) =>
      defines(body, binder - 1 - binder_count(definition), use - use_count(definition))
  }
}

// Whether the use is written right after that λ's dot or that let's `in`, with not even a
// parenthesis between them.
pub spec fn follows_dot(term: Term, binder: Int, use: Int) -> Bool {
  claim if result { encloses(term, binder, use) }

  match term {
    :use(_) => false
    :lambda(_, body) if binder == 0 => use == 0 and starts_with_use(body)
    :lambda(_, body) => follows_dot(body, binder - 1, use)
    :apply(function, _) if use < use_count(function) => follows_dot(function, binder, use)
    :apply(function, argument) =>
      follows_dot(argument, binder - binder_count(function), use - use_count(function))
    :let(_, definition, _) if use < use_count(definition) =>
      follows_dot(definition, binder - 1, use)
    :let(_, definition, body) if binder == 0 =>
      use == use_count(definition) and starts_with_use(body)
    :let(_, definition, body) =>
      follows_dot(body, binder - 1 - binder_count(definition), use - use_count(definition))
  }
}

pub spec fn starts_with_use(term: Term) -> Bool {
  match term {
    :use(_) => true
    :lambda(_, _) | :let(_, _, _) => false
    :apply(function, _) => starts_with_use(function)
  }
}

// A binder owns the uses of its name that its body leaves free. This is none if the use stays free.
pub spec fn binder_of(term: Term, use: Int) -> Int? {
  claim if result is some(binder) { 0 <= binder < binder_count(term) }

  match term {
    :use(_) => none
    :lambda(name, body) => match binder_of(body, use) {
      some(inner) => some(inner + 1)
      none => if use_name(body, use) == name { some(0) } else { none }
    }
    :apply(function, _) if use < use_count(function) => binder_of(function, use)
    :apply(function, argument) => match binder_of(argument, use - use_count(function)) {
      some(inner) => some(inner + binder_count(function))
      none => none
    }
    :let(_, definition, _) if use < use_count(definition) => match binder_of(definition, use) {
      some(inner) => some(inner + 1)
      none => none
    }
    :let(name, definition, body) => match binder_of(body, use - use_count(definition)) {
      some(inner) => some(inner + 1 + binder_count(definition))
      none => if use_name(body, use - use_count(definition)) == name { some(0) } else { none }
    }
  }
}

// Whether the use has that binder's name and is in its body.
pub spec fn reaches(term: Term, binder: Int, use: Int) -> Bool {
  encloses(term, binder, use) and binder_name(term, binder) == use_name(term, use)
}

// Of the binders that reach a use, its owner is the last to be written.
pub proof fn owner_is_last_in_reach(term: Term, use: Int, rival: Int) {
  claim if binder_of(term, use) is some(owner) { reaches(term, owner, use) }
  claim if reaches(term, rival, use) { binder_of(term, use) is some(owner) and rival <= owner }

  match term {
    :use(_) => {}
    :lambda(_, body) => owner_is_last_in_reach(body, use, rival - 1)
    :apply(function, argument) => {
      owner_is_last_in_reach(function, use, rival)
      owner_is_last_in_reach(argument, use - use_count(function), rival - binder_count(function))
    }
    :let(_, definition, body) => {
      owner_is_last_in_reach(definition, use, rival - 1)
      owner_is_last_in_reach(
        body,
        use - use_count(definition),
        rival - 1 - binder_count(definition),
      )
    }
  }
}
