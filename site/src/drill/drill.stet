// The drill's screen.
import ../rules/round { Round }
import ./landmark { Landmark }
import ./linking { CheckedLinks, Linking }
import ./record { Record }
import ./session
import ./substituting { Finished, Substituting }

pub view Drill() {
  if session.is_address_unreadable {
    <p class="alert warning">"The term in this link can’t be drilled, so here’s another."</p>
  }
  <section id={Landmark.round.id} class="panel" aria-label="This term" tabindex="-1">
    <RoundHeader/>
    <Step round={session.round} key={session.round_number}/>
  </section>
  <Record progress={session.progress}/>
}

view Step(round: Round) {
  match session.stage {
    :linking => <Linking round={round}/>
    :links_checked => <CheckedLinks round={round}/>
    :substituting => <Substituting round={round}/>
    :solved | :given_up => <Finished round={round}/>
  }
}

view RoundHeader() {
  live is_on_arrows = session.stage is :linking | :links_checked

  <header>
    <ol class="steps">
      if session.draws_arrows or @is_on_arrows {
        <li aria-current={if @is_on_arrows { "step" }}>
          "Link"
        </li>
      }
      <li aria-current={if not @is_on_arrows { "step" }}>
        "Substitute"
      </li>
    </ol>
    if session.slip_being_drilled is some(trap) {
      <span class="badge warning">"Set for your slip: {trap.title}"</span>
    }
    <div class="options">
      <label>
        <input
          type="checkbox"
          role="switch"
          checked={session.draws_arrows}
          on.change={session.set_draws_arrows(checked)}
        />
        "Arrows first"
      </label>
      <button
        class="ghost small"
        disabled={session.round.is_over()}
        on.click={session.start_next()}
      >
        "Skip"
      </button>
    </div>
  </header>
}
