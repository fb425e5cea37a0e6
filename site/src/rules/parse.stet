// Reads a term that someone has typed.
import scan
import ./term { Name, Term }

// This also limits how deep a term can be, and so how deep any recursion on one goes.
pub const max_length = 200

pub type Unreadable =
  | blank
  | too_long
  | stray(character: Char)
  | unclosed
  | unopened
  | empty_parentheses
  | no_binder_name
  | no_dot
  | no_body(binder: Name)
  | no_let_name
  | no_equals
  | no_definition(binder: Name)
  | no_in(binder: Name)
  | no_let_body(binder: Name)
  | stray_in
  | not_a_name

pub fn Unreadable.message(self) -> Text {
  match self {
    :blank => "Type a term first."
    :too_long => "That’s more than {max_length} characters."
    :stray(character) if not starts_a_token(character) =>
      "“{character}” can’t be read. A name is one letter from a to z, and then any digits or "
        + "primes, as in x, y1 or z′."
    :stray(character) => "“{character}” doesn’t belong there."
    :unclosed => "A “(” is never closed."
    :unopened => "A “)” has no “(” to match."
    :empty_parentheses => "There’s nothing between “(” and “)”."
    :no_binder_name => "A λ needs a name after it, as in λx. x"
    :no_dot => "A λ needs a dot after its name, as in λx. x"
    :no_body(binder) => "λ{binder} needs a body after its dot."
    :no_let_name => "A let needs a name after it, as in let x = y in x"
    :no_equals => "A let needs “=” after its one name, as in let x = y in x"
    :no_definition(binder) => "let {binder} needs a definition after its “=”."
    :no_in(binder) => "let {binder} needs “in” after its definition."
    :no_let_body(binder) => "let {binder} needs a body after its “in”."
    :stray_in => "An “in” has no “let” to match, or parentheses come between them."
    :not_a_name => "That has to be one name, such as x, y1 or z′."
  }
}

// Names are single letters, so "xy" is x applied to y, and "λxy. x" has two binders.
pub fn parse(text: Str) -> Term fails Unreadable {
  if text.char_count() > max_length { fail Unreadable.too_long }

  var input = scan.new(text)
  term = read_term(edit input)
  if is_at_keyword(input, "in") { fail Unreadable.stray_in }
  if not input.is_at_end() { fail Unreadable.unopened }
  term else fail Unreadable.blank
}

// What's wrong with the text, if it isn't a term.
pub fn fault_in(text: Str) -> Unreadable? {
  _ = parse(text) catch fault { return fault }
  none
}

pub fn fault_in_name(text: Str) -> Unreadable? {
  _ = parse_name(text) catch fault { return fault }
  none
}

pub fn try_parse(text: Str) -> Term? {
  parse(text) catch _ { none }
}

pub fn parse_name(text: Str) -> Name fails Unreadable {
  term = parse(text) catch fault {
    fail if fault is :stray(next) and not starts_a_token(next) {
      fault
    } else {
      Unreadable.not_a_name
    }
  }

  :use(name) = term else fail Unreadable.not_a_name
  name
}

// Reads up to a closing parenthesis, an `in` or the end. Returns none if there's nothing before it.
fn read_term(edit input: scan.Scanner) -> Term? fails Unreadable {
  var term: Term? = none
  while read_part(edit input) is some(part) {
    term = if term is some(function) { Term.apply(function, part) } else { part }
  }

  term
}

fn read_part(edit input: scan.Scanner) -> Term? fails Unreadable {
  if read_name(edit input) is some(name) { return Term.use(name) }
  if input.eat("λ") or input.eat("\\") { return read_lambda(edit input) }
  if eat_keyword(edit input, "let") { return read_let(edit input) }
  if is_at_keyword(input, "in") { return none }
  if input.eat("(") {
    inner = read_term(edit input)
    if is_at_keyword(input, "in") { fail Unreadable.stray_in }
    if not input.eat(")") { fail Unreadable.unclosed }
    return inner else fail Unreadable.empty_parentheses
  }

  next = try input.peek()
  if next != ')' { fail Unreadable.stray(next) }
  none
}

fn read_lambda(edit input: scan.Scanner) -> Term fails Unreadable {
  var binders = List<Name>()
  while read_name(edit input) is some(name) { binders.push(name) }
  innermost = binders.last() else fail stray_or(input, :no_binder_name)
  if not input.eat(".") { fail fault_before(input, '.', :no_dot) }

  var term = read_term(edit input) else fail Unreadable.no_body(innermost)
  for binder in reverse binders { term = :lambda(binder, term) }
  term
}

fn read_let(edit input: scan.Scanner) -> Term fails Unreadable {
  binder = read_name(edit input) else fail stray_or(input, :no_let_name)
  skip_spaces(edit input)
  if not input.eat("=") { fail fault_before(input, '=', :no_equals) }

  definition = read_term(edit input) else fail Unreadable.no_definition(binder)
  if not eat_keyword(edit input, "in") { fail Unreadable.no_in(binder) }

  body = read_term(edit input) else fail Unreadable.no_let_body(binder)
  :let(binder, definition, body)
}

// Blames the next character if it can't be read, since she may have meant it as part of a name.
fn stray_or(input: scan.Scanner, otherwise: Unreadable) -> Unreadable {
  if input.peek() is some(next) and not starts_a_token(next) { :stray(next) } else { otherwise }
}

// A binder's dot or = isn't next. If it's there further on, something may be in its way.
fn fault_before(input: scan.Scanner, mark: Char, missing: Unreadable) -> Unreadable {
  // A later let has an = of its own, which mustn't be taken for this one's.
  (before_next_let, _) = input.rest.cut_text("let")
  is_there = before_next_let.chars.list().first_where(is_symbol) == some(mark)
  if is_there { stray_or(input, missing) } else { missing }
}

// Skips any spaces, whether or not a name follows them.
fn read_name(edit input: scan.Scanner) -> Name? {
  skip_spaces(edit input)
  if not is_letter(try input.peek()) { return none }
  if is_at_keyword(input, "let") or is_at_keyword(input, "in") { return none }

  start = input.offset()
  _ = input.next()
  _ = input.eat_chars_while(is_digit_or_prime)
  input.text_since(start).replace("'", "′").replace("’", "′").replace("‘", "′")
}

fn skip_spaces(edit input: scan.Scanner) {
  _ = input.eat_chars_while(c => c.is_space() or c == '\u{a0}')
}

fn eat_keyword(edit input: scan.Scanner, keyword: Str) -> Bool {
  is_at_keyword(input, keyword) and input.eat(keyword)
}

// If part of a name touches it on either side, it's just letters, so "fin" is f i n.
fn is_at_keyword(input: scan.Scanner, keyword: Str) -> Bool {
  var ahead = copy input
  if not ahead.eat(keyword) { return false }

  neighbors = [input.text_since(0).chars.list().last(), ahead.peek()]
  not neighbors.any(it => it is some(c) and (is_letter(c) or is_digit_or_prime(c)))
}

fn is_symbol(c: Char) -> Bool { c is 'λ' | '\\' | '.' | '=' | '(' | ')' }

fn is_letter(c: Char) -> Bool { c is 'a'..='z' | 'A'..='Z' }

// Whether a name, a keyword or a symbol can start with it. A digit or a prime can only follow.
fn starts_a_token(c: Char) -> Bool { is_letter(c) or is_symbol(c) }

// A phone's keyboard turns ' into a curly quote, so that's a prime too.
fn is_digit_or_prime(c: Char) -> Bool { c.is_digit() or c is '\'' | '’' | '‘' | '′' }
