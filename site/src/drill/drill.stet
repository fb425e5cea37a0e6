// The drill's screen.
import ./linking { CheckedLinks, Linking }
import ./session
import ./substituting { Finished, Substituting }

pub view Drill() {
  <section class="panel round" aria-label="This term" key={session.round_number}>
    match session.round.stage {
      :linking => <Linking round={session.round}/>
      :links_checked => <CheckedLinks round={session.round}/>
      :substituting => <Substituting round={session.round}/>
      :solved | :given_up => <Finished round={session.round}/>
    }
  </section>
}
