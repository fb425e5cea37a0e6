// Substitution, done carelessly and done properly. substitution_laws.stet proves how they relate.
import ./term { Name, Term, longest_name }

// This is written body[name := replacement].
pub data Substitution { body: Term, name: Name, replacement: Term }

// The right answer: binders are renamed out of the way, and then the free uses are replaced.
pub fn Substitution.result(self) -> Term { replace_free(@renamed_body(), @name, @replacement) }

// What comes of replacing the free uses without renaming anything.
pub fn Substitution.careless_result(self) -> Term { replace_free(@body, @name, @replacement) }

// What comes of changing the name everywhere, binders too.
pub fn Substitution.find_and_replace_result(self) -> Term {
  replace_everywhere(@body, @name, @replacement)
}

pub fn Substitution.renamed_body(self) -> Term { rename_apart(@body, @name, @replacement) }

pub fn Substitution.risks_capture(self) -> Bool {
  captured_name(@body, @name, @replacement) is not none
}

pub fn replace_free(term: Term, name: Name, replacement: Term) -> Term {
  match term {
    :use(used) => if used == name { copy replacement } else { term }
    :lambda(binder, _) if binder == name => term
    :lambda(binder, body) => :lambda(binder, replace_free(body, name, replacement))
    :apply(function, argument) =>
      :apply(replace_free(function, name, replacement), replace_free(argument, name, replacement))
    :let(binder, definition, body) => :let(
      binder,
      replace_free(definition, name, replacement),
      if binder == name { copy body } else { replace_free(body, name, replacement) },
    )
  }
}

fn replace_everywhere(term: Term, name: Name, replacement: Term) -> Term {
  match term {
    :use(used) => if used == name { copy replacement } else { term }
    :lambda(binder, body) => :lambda(
      replace_binder(binder, name, replacement),
      replace_everywhere(body, name, replacement),
    )
    :apply(function, argument) => :apply(
      replace_everywhere(function, name, replacement),
      replace_everywhere(argument, name, replacement),
    )
    :let(binder, definition, body) => :let(
      replace_binder(binder, name, replacement),
      replace_everywhere(definition, name, replacement),
      replace_everywhere(body, name, replacement),
    )
  }
}

// Only a name can take a binder's place.
fn replace_binder(binder: Name, name: Name, replacement: Term) -> Name {
  if binder == name and replacement is :use(new_name) { new_name } else { binder }
}

// The first of the replacement's free names that one of the term's binders would capture.
pub fn captured_name(term: Term, name: Name, replacement: Term) -> Name? {
  claim if result is some(captured) { replacement.has_free(captured) and term.has_free(name) }

  match term {
    :use(_) => none
    :lambda(binder, _) if binder == name => none
    :lambda(binder, body) if replacement.has_free(binder) and body.has_free(name) => binder
    :lambda(_, body) => captured_name(body, name, replacement)
    :apply(function, argument) =>
      captured_name(function, name, replacement) else captured_name(argument, name, replacement)
    :let(binder, definition, _) if binder == name => captured_name(definition, name, replacement)
    :let(binder, _, body) if replacement.has_free(binder) and body.has_free(name) => binder
    :let(_, definition, body) =>
      captured_name(definition, name, replacement) else captured_name(body, name, replacement)
  }
}

// Renames just those binders that would capture something.
pub fn rename_apart(term: Term, name: Name, replacement: Term) -> Term {
  match term {
    :use(_) => term
    :lambda(binder, _) if binder == name => term
    :lambda(binder, body) => {
      safe_body = rename_apart(body, name, replacement)
      if replacement.has_free(binder) and body.has_free(name) {
        fresh = fresh_name(binder, safe_body, replacement)
        :lambda(fresh, replace_free(safe_body, binder, :use(fresh)))
      } else {
        :lambda(binder, safe_body)
      }
    }
    :apply(function, argument) =>
      :apply(rename_apart(function, name, replacement), rename_apart(argument, name, replacement))
    :let(binder, definition, body) if binder == name =>
      :let(binder, rename_apart(definition, name, replacement), copy body)
    :let(binder, definition, body) => {
      safe_definition = rename_apart(definition, name, replacement)
      safe_body = rename_apart(body, name, replacement)
      if replacement.has_free(binder) and body.has_free(name) {
        // A name from the definition would be right too, but would make the let look recursive.
        fresh = fresh_name(binder, :let(binder, safe_definition, safe_body), replacement)
        :let(fresh, safe_definition, replace_free(safe_body, binder, :use(fresh)))
      } else {
        :let(binder, safe_definition, safe_body)
      }
    }
  }
}

// Adds primes to a name until neither term mentions it.
pub fn fresh_name(name: Name, first: Term, second: Term) -> Name {
  claim not first.mentions(result) and not second.mentions(result)
  claim terminates

  var fresh = "{name}′"
  while first.mentions(fresh) or second.mentions(fresh) {
    decreases max(longest_name(first), longest_name(second)) - fresh.size

    fresh.add("′")
  }

  fresh
}
