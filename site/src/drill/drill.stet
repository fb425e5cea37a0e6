// The drill's screen.
import ./linking { CheckedLinks, Linking }
import ./session

pub view Drill() {
  <section class="panel round" aria-label="This term" key={session.round_number}>
    if session.round.stage is :linking {
      <Linking round={session.round}/>
    } else {
      <CheckedLinks round={session.round}/>
    }
  </section>
}
