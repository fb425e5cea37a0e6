// A substitution worked through in pictures.
import ./diagram/diagram { Diagram }
import ./prose { Prose }
import ./rules/problem { Problem }
import ./rules/working
import ./wording/working as wording

pub view Worked(problem: Problem) {
  task = problem.task
  targets = working.targets(task)

  <div class="figures worked">
    <Step title="1. Find the free ${task.name}$" text={wording.about_targets(task)}>
      <Diagram term={task.body} lit={targets}/>
    </Step>
    if task.risks_capture() {
      <Step title="2. Rename what’s in the way" text={wording.about_renaming(task)}>
        <Diagram term={task.renamed_body()} lit={targets}/>
      </Step>
    }
    <Step
      title="{if task.risks_capture() { 3 } else { 2 }}. Replace"
      text={wording.about_result(task)}
    >
      <Diagram term={problem.answer} lit={working.inserted(task)}/>
    </Step>
    if task.risks_capture() {
      <Step
        class="warning-step"
        title="What goes wrong without step 2"
        text="A name that was free is captured, and this is a different term."
      >
        <Diagram term={task.careless_result()} wrong={working.captured(task)}/>
      </Step>
    }
  </div>
}

view Step(title: Str, text: Str, children: view(), ...figure) {
  <figure ...>
    <figcaption>
      <h3><Prose text={title}/></h3>
      <p><Prose text={text}/></p>
    </figcaption>
    children()
  </figure>
}
