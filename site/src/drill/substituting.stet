// The second step of a round, in which the result of the substitution is typed.
import ../diagram/diagram { Diagram }
import ../prose { Math, Prose }
import ../rules/line { text_of }
import ../rules/round { Attempt, Round }
import ../rules/substitution { Substitution }
import ../term_field { Keypad, TermField }
import ../wording/slips as wording
import ../worked { Worked }
import ./landmark { Landmark }
import ./notes { Note }
import ./session

pub view Substituting(round: Round) {
  live task = round.problem.task

  fn copy_term() {
    session.set_draft(text_of(@task.body))
    Window.focus(Landmark.answer.id)
  }

  <hgroup id={Landmark.prompt.id} class="prompt">
    <h2><Prose text="Put ${text_of(@task.replacement)}$ in place of each free ${@task.name}$"/></h2>
    <p>"Bound names are yours to choose. Any consistent renaming is equally right."</p>
  </hgroup>
  <p id={Landmark.question.id} class="question"><Math text={wording.question(@task)}/></p>
  <form on.submit={session.check_draft()}>
    <div class="answer">
      <Math text="="/>
      <TermField
        id={Landmark.answer.id}
        text={session.draft}
        on.edit={session.set_draft(value)}
        aria-label="Your answer"
        aria-invalid={session.draft_fault is not none}
        placeholder="Type \\ for λ"
        autofocus
      />
    </div>
    if session.draft_fault is some(fault) {
      <p id={Landmark.fault.id} class="fault" role="alert">{fault.message()}</p>
    }
    <div class="actions">
      <Keypad field={Landmark.answer.id} text={session.draft} on.edit={session.set_draft(value)}/>
      <button type="button" class="ghost copy" on.click={copy_term()}>"Start from the term"</button>
      <button type="button" class="ghost" on.click={session.give_up()}>"Show me"</button>
      <button class="primary">"Check answer"</button>
    </div>
  </form>
  <div class="feedback" role="status">
    if round.attempt is some(attempt) { <Feedback task={@task} attempt={attempt}/> }
  </div>
}

view Feedback(task: Substitution, attempt: Attempt) {
  for index, finding in attempt.findings key index {
    <Note
      title={wording.title(finding.slip)}
      text={wording.explain(task, finding.slip)}
      is_first={index == 0}
    />
  }
  <div class="figures">
    <figure>
      <figcaption><h3>"Who owns what in the term"</h3></figcaption>
      <Diagram term={task.body}/>
    </figure>
    <figure>
      <figcaption><h3>"And in your answer"</h3></figcaption>
      <Diagram term={attempt.answer} wrong={attempt.findings.flat_map(finding => finding.uses)}/>
    </figure>
  </div>
}

pub view Finished(round: Round) {
  live problem = round.problem

  // Her own answer is shown if it's right, whichever names she chose.
  live shown = if round.stage is :solved {
    round.attempt?.answer else @problem.answer
  } else {
    @problem.answer
  }

  <hgroup id={Landmark.prompt.id} class="prompt" role="status">
    if round.stage is :solved {
      <h2 class="all-right">
        if round.is_flawless { "Right, with no slips" } else { "That’s right" }
      </h2>
    } else {
      <h2>"Here’s how it goes"</h2>
    }
    if round.stage is :solved and @problem.source is :own {
      <p>"Only the terms that the page sets count as clean in your record."</p>
    } else if round.stage is :solved and round.is_repeat {
      <p>"Only your first go at a term can count as clean in your record."</p>
    }
    if @shown != @problem.answer {
      <p>
        <Prose text="It’s the same term as ${text_of(@problem.answer)}$, with other bound names."/>
      </p>
    }
  </hgroup>
  <p id={Landmark.question.id} class="question">
    <Math text={wording.question(@problem.task)}/>
    " "
    <Math text="= {text_of(@shown)}"/>
  </p>
  <footer class="actions">
    if session.progress.next_slip() is some(trap) {
      <p class="muted">"The next term is set for your slip: {trap.title}."</p>
    }
    // The two buttons stay side by side when the line wraps.
    <div class="actions">
      <button on.click={session.start_again()}>"Do it again"</button>
      <button class="primary" autofocus on.click={session.start_next()}>"Next term"</button>
    </div>
  </footer>
  <Worked problem={@problem}/>
}
