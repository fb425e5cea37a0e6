// Walks a substitution and a student's answer side by side, to see what became of each use.
import ./line { Line }
import ./shape { are_equivalent }
import ./slip { Finding, Slip }
import ./substitution { Substitution }
import ./term { Kind, Name, Term }

// One binder, with its name in the question and its name in the answer. `uses_before` counts up to
// its dot, which for a let is its `in`.
data Pair { number: Int, kind: Kind, was: Name, now: Name, uses_before: Int }

// A bound use of the name that's being substituted for, which she rightly left to its binder.
data Spared { binder: Int, use: Int }

type Comparison {
  scope: List<Pair> = [],
  defining: List<Pair> = [],  // The lets whose definitions the walk is in.
  binders_passed: Int = 0,
  uses_passed: Int = 0,
  spared: Set<Spared> = Set(),
  findings: List<Finding> = [],
}

// Returns none if the answer is built so differently that the uses can't be matched up.
pub fn compare_uses(task: Substitution, answer: Term) -> List<Finding>? {
  // What she spares can explain a slip that comes before it, so a first walk looks for that.
  var survey = Comparison {}
  if not survey.walk(task, task.body, answer, none) { return none }

  var comparison = Comparison { spared: survey.spared }
  _ = comparison.walk(task, task.body, answer, none)
  comparison.findings
}

// Inside a copy of the replacement, `floor` is the number of scopes around that copy. None of those
// may own its uses.
fn Comparison.walk(
  edit self,
  task: Substitution,
  source: Term,
  written: Term,
  floor: Int?,
) -> Bool {
  match (source, written) {
    (:use(name), _) if name == task.name and floor is none => @walk_target(task, written)
    (:use(name), :use(now)) => {
      @compare_use(name, now, floor else 0)
      true
    }
    (:lambda(was, body), :lambda(now, written_body)) => {
      binder = @pass_binder(:lambda, was, now)
      @walk_body(task, binder, body, written_body, floor)
    }
    (:let(was, definition, body), :let(now, written_definition, written_body)) => {
      binder = @pass_binder(:let, was, now)
      @defining.push(binder)
      fits = @walk(task, definition, written_definition, floor)
      _ = @defining.pop()
      fits and @walk_body(task, binder, body, written_body, floor)
    }
    (:apply(function, argument), :apply(written_function, written_argument)) => @walk(
      task, function, written_function, floor,
    ) and @walk(task, argument, written_argument, floor)
    else => false
  }
}

fn Comparison.pass_binder(edit self, kind: Kind, was: Name, now: Name) -> Pair {
  @binders_passed += 1
  Pair { number: @binders_passed - 1, kind, was, now, uses_before: @uses_passed }
}

fn Comparison.walk_body(
  edit self,
  task: Substitution,
  binder: Pair,
  source: Term,
  written: Term,
  floor: Int?,
) -> Bool {
  @scope.push(Pair { ..binder, uses_before: @uses_passed })
  fits = @walk(task, source, written, floor)
  _ = @scope.pop()
  fits
}

// Handles a use of the name that's being substituted for, which may be free or bound.
fn Comparison.walk_target(edit self, task: Substitution, written: Term) -> Bool {
  name = task.name
  is_replaced = are_equivalent(written, task.replacement)
  owner = @owner_in_question(name, 0) else {
    if not is_replaced and @slip_in_definition(name, written) is some(slip) {
      @note(slip, 1)
      return true
    }

    is_untouched = written == :use(name) and @owner_in_answer(name) is none
    if is_replaced or not is_untouched {
      return @walk(task, task.replacement, written, @scope.size)
    }

    @note(:missed(name), 1)
    return true
  }

  follows_a_let = written is :use(new_name) and @is_renamed_with_a_let(name, new_name)
  if is_replaced and written != :use(@scope[owner].now) and not follows_a_let {
    (kind, is_late) = (@scope[owner].kind, @seems_over(@scope[owner]))
    slip: Slip = if is_late { :replaced_late(kind, name) } else { :replaced_bound(kind, name) }
    @note(slip, Line.of(written).uses.size)
    return true
  }

  :use(now) = written else return false
  if @owner_in_answer(now) == some(owner) {
    _ = @spared.add(Spared { binder: @scope[owner].number, use: @uses_passed })
  }

  @compare_use(name, now, 0)
  true
}

// What shows that she gave a free use to a let that it helps to define, and so didn't replace it.
fn Comparison.slip_in_definition(self, name: Name, written: Term) -> Slip? {
  :use(now) = written else return none
  if @is_renamed_with_a_let(name, now) { return Slip.renamed_in_definition(name, now) }
  if now == name and @defining.any(it => it.was == name) {
    :missed_in_definition(name)
  } else {
    none
  }
}

// Whether the use is in the definition of a let of its name, and both were given one new name.
fn Comparison.is_renamed_with_a_let(self, name: Name, now: Name) -> Bool {
  now != name and @defining.any(it => it.was == name and it.now == now)
}

// Sparing a bound use shows that she heeds such binders, so if she replaces the current use she
// must think that its binder's scope is over. But nobody thinks that of the first use after the
// dot, and sparing a later use of this same binder is no sign of it.
fn Comparison.seems_over(self, binder: Pair) -> Bool {
  @uses_passed > binder.uses_before
    and @spared.any(it => it.use < @uses_passed or it.binder != binder.number)
}

fn Comparison.compare_use(edit self, name: Name, now: Name, floor: Int) {
  owner = @owner_in_question(name, floor)
  if @slip_at_use(name, now, owner) is some(slip) { return @note(slip, 1) }
  @uses_passed += 1
}

fn Comparison.slip_at_use(self, name: Name, now: Name, owner: Int?) -> Slip? {
  match (owner.map(index => @scope[index]), @owner_in_answer(now).map(index => @scope[index])) {
    (none, some(taker)) if taker.was == name => :captured(taker.kind, now)
    (none, some(taker)) if now == name => :captured_by_new_name(taker.kind, name, taker.was)
    (some(own), some(taker)) if own == taker => none
    (some(own), some(taker)) if own.now == now => :hidden_by_new_name(own.kind, taker.kind, now)
    _ if @is_renamed_with_a_let(name, now) => :renamed_in_definition(name, now)
    (none, none) => if now == name { none } else { :renamed_free(name, now) }
    (some(own), _) if now == name => :left_behind(own.kind, name, own.now)
    (some(own), some(taker)) if taker.was == name =>
      :renamed_for_outer(taker.kind, own.kind, name, now)
    (some(own), _) => :wrong_name(own.now, now)
    (none, some(_)) => :wrong_name(name, now)
  }
}

fn Comparison.owner_in_question(self, name: Name, floor: Int) -> Int? {
  index = try @scope.find_last_where(pair => pair.was == name)
  if index >= floor { index } else { none }
}

fn Comparison.owner_in_answer(self, name: Name) -> Int? {
  @scope.find_last_where(pair => pair.now == name)
}

// Blames the answer's next `count` uses. A slip that's made twice is reported once.
fn Comparison.note(edit self, slip: Slip, count: Int) {
  if not @findings.any(finding => finding.slip == slip) { @findings.push(Finding { slip }) }
  for edit finding in @findings {
    if finding.slip == slip {
      finding.uses.append(List.filled_by(count, i => @uses_passed + i))
    }
  }

  @uses_passed += count
}
