// Marks a typed substitution, and works out what went wrong with it.
import ./comparison { compare_uses }
import ./grouping { slip_in_grouping }
import ./shape { are_equivalent }
import ./slip { Finding }
import ./substitution { Substitution }
import ./term { Term }

// An answer is right if there are no findings.
pub fn diagnose(task: Substitution, answer: Term) -> List<Finding> {
  claim result.is_empty() == are_equivalent(answer, task.result())

  if are_equivalent(answer, task.result()) { return [] }
  findings = compare_uses(task, answer) else []
  if findings.is_empty() { [Finding { slip: slip_in_grouping(task, answer) }] } else { findings }
}
