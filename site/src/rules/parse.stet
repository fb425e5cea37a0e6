// Reads a term that someone has typed.
import scan
import ./term { Name, Term }

// This also limits how deep a term can be, and so how deep any recursion on one goes.
pub const max_length = 200

pub type Unreadable =
  | blank
  | too_long
  | stray(character: Char)
  | unclosed
  | unopened
  | empty_parentheses
  | no_binder_name
  | no_dot
  | no_body(binder: Name)
  | not_a_name

pub fn Unreadable.message(self) -> Text {
  match self {
    :blank => "Type a term first."
    :too_long => "That’s more than {max_length} characters."
    :stray(character) => "“{character}” doesn’t belong there."
    :unclosed => "A “(” is never closed."
    :unopened => "A “)” has no “(” to match."
    :empty_parentheses => "There’s nothing between “(” and “)”."
    :no_binder_name => "A λ needs a name after it, as in λx. x"
    :no_dot => "A λ needs a dot after its name, as in λx. x"
    :no_body(binder) => "λ{binder} needs a body after its dot."
    :not_a_name => "That has to be one name, such as x, y1 or z′."
  }
}

const letters = ascii_set_where(c => c is 'a'..='z' | 'A'..='Z')

// Names are single letters, so "xy" is x applied to y, and "λxy. x" has two binders.
pub fn parse(text: Str) -> Term fails Unreadable {
  if text.char_count() > max_length { fail Unreadable.too_long }

  var input = scan.new(text)
  term = read_term(edit input)
  if not input.is_at_end() { fail Unreadable.unopened }
  term else fail Unreadable.blank
}

// What's wrong with the text, if it isn't a term.
pub fn fault_in(text: Str) -> Unreadable? {
  _ = parse(text) catch fault { return fault }
  none
}

pub fn fault_in_name(text: Str) -> Unreadable? {
  _ = parse_name(text) catch fault { return fault }
  none
}

pub fn try_parse(text: Str) -> Term? {
  parse(text) catch _ { none }
}

pub fn parse_name(text: Str) -> Name fails Unreadable {
  term = parse(text) catch _ { fail Unreadable.not_a_name }
  :use(name) = term else fail Unreadable.not_a_name
  name
}

// Reads up to a closing parenthesis or the end. Returns none if there's nothing before that.
fn read_term(edit input: scan.Scanner) -> Term? fails Unreadable {
  var term: Term? = none
  while read_part(edit input) is some(part) {
    term = if term is some(function) { Term.apply(function, part) } else { part }
  }

  term
}

fn read_part(edit input: scan.Scanner) -> Term? fails Unreadable {
  if read_name(edit input) is some(name) { return Term.use(name) }
  if input.eat("λ") or input.eat("\\") { return read_lambda(edit input) }
  if input.eat("(") {
    inner = read_term(edit input)
    if not input.eat(")") { fail Unreadable.unclosed }
    return inner else fail Unreadable.empty_parentheses
  }

  next = try input.peek()
  if next != ')' { fail Unreadable.stray(next) }
  none
}

fn read_lambda(edit input: scan.Scanner) -> Term fails Unreadable {
  var binders = List<Name>()
  while read_name(edit input) is some(name) { binders.push(name) }
  innermost = binders.last() else fail Unreadable.no_binder_name
  if not input.eat(".") { fail Unreadable.no_dot }

  var term = read_term(edit input) else fail Unreadable.no_body(innermost)
  for binder in reverse binders { term = :lambda(binder, term) }
  term
}

// Skips any spaces, whether or not a name follows them.
fn read_name(edit input: scan.Scanner) -> Name? {
  _ = input.eat_chars_while(c => c.is_space() or c == '\u{a0}')
  if not letters.has(try input.peek_byte()) { return none }

  start = input.offset()
  _ = input.next()

  // A phone's keyboard turns ' into a curly quote, so that's a prime too.
  _ = input.eat_chars_while(c => c.is_digit() or c is '\'' | '’' | '‘' | '′')
  input.text_since(start).replace("'", "′").replace("’", "′").replace("‘", "′")
}
