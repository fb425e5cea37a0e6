// Walks a substitution and a student's answer side by side, to see what became of each use.
import ./line { Line }
import ./shape { are_equivalent }
import ./slip { Finding, Slip }
import ./substitution { Substitution }
import ./term { Name, Term }

// One λ, with its name in the question and its name in the answer.
data Pair { was: Name, now: Name, uses_before: Int }

type Comparison {
  scope: List<Pair> = [],
  uses_passed: Int = 0,
  has_spared_a_target: Bool = false,
  findings: List<Finding> = [],
}

// Returns none if the answer is built so differently that the uses can't be matched up.
pub fn compare_uses(task: Substitution, answer: Term) -> List<Finding>? {
  var comparison = Comparison {}
  if not comparison.walk(task, task.body, answer, none) { return none }
  comparison.findings
}

// Inside a copy of the replacement, `floor` is the number of λs around that copy. None of those
// may own its uses.
fn Comparison.walk(
  edit self,
  task: Substitution,
  source: Term,
  written: Term,
  floor: Int?,
) -> Bool {
  match (source, written) {
    (:use(name), _) if name == task.name and floor is none => @walk_target(task, written)
    (:use(name), :use(now)) => {
      @compare_use(name, now, floor else 0)
      true
    }
    (:lambda(was, body), :lambda(now, written_body)) => {
      @scope.push(Pair { was, now, uses_before: @uses_passed })
      fits = @walk(task, body, written_body, floor)
      _ = @scope.pop()
      fits
    }
    (:apply(function, argument), :apply(written_function, written_argument)) => @walk(
      task, function, written_function, floor,
    ) and @walk(task, argument, written_argument, floor)
    else => false
  }
}

// Handles a use of the name that's being substituted for, which may be free or bound.
fn Comparison.walk_target(edit self, task: Substitution, written: Term) -> Bool {
  name = task.name
  is_replaced = are_equivalent(written, task.replacement)
  owner = @owner_in_question(name, 0) else {
    is_untouched = written == :use(name) and @owner_in_answer(name) is none
    if is_replaced or not is_untouched {
      return @walk(task, task.replacement, written, @scope.size)
    }

    @note(:missed(name), 1)
    return true
  }

  if is_replaced and written != :use(@scope[owner].now) {
    // Sparing a bound use shows that she heeds such binders, so she must think that this one's
    // scope is over. But nobody thinks that of the first use after its dot.
    is_late = @has_spared_a_target and @uses_passed > @scope[owner].uses_before
    slip: Slip = if is_late { :replaced_late(name) } else { :replaced_bound(name) }
    @note(slip, Line.of(written).uses.size)
    return true
  }

  :use(now) = written else return false
  if @owner_in_answer(now) == some(owner) { @has_spared_a_target = true }
  @compare_use(name, now, 0)
  true
}

fn Comparison.compare_use(edit self, name: Name, now: Name, floor: Int) {
  owner = @owner_in_question(name, floor)
  if @slip_at_use(name, now, owner) is some(slip) { return @note(slip, 1) }
  @uses_passed += 1
}

fn Comparison.slip_at_use(self, name: Name, now: Name, owner: Int?) -> Slip? {
  match (owner, @owner_in_answer(now)) {
    (none, none) => if now == name { none } else { :renamed_free(name, now) }
    (none, some(taker)) if @scope[taker].was == name => :captured(now)
    (none, some(taker)) if now == name => :captured_by_new_name(name, @scope[taker].was)
    (some(index), some(taker)) if index == taker => none
    (some(index), _) if @scope[index].now == now => :hidden_by_new_name(now)
    (some(index), _) if now == name => :left_behind(name, @scope[index].now)
    (some(_), some(taker)) if @scope[taker].was == name => :renamed_for_outer(name, now)
    (some(index), _) => :wrong_name(@scope[index].now, now)
    (none, some(_)) => :wrong_name(name, now)
  }
}

fn Comparison.owner_in_question(self, name: Name, floor: Int) -> Int? {
  index = try @scope.find_last_where(pair => pair.was == name)
  if index >= floor { index } else { none }
}

fn Comparison.owner_in_answer(self, name: Name) -> Int? {
  @scope.find_last_where(pair => pair.now == name)
}

// Blames the answer's next `count` uses. A slip that's made twice is reported once.
fn Comparison.note(edit self, slip: Slip, count: Int) {
  if not @findings.any(finding => finding.slip == slip) { @findings.push(Finding { slip }) }
  for edit finding in @findings {
    if finding.slip == slip {
      finding.uses.append(List.filled_by(count, i => @uses_passed + i))
    }
  }

  @uses_passed += count
}
