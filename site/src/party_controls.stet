// Where a host names the party, and ends the contest.
import editing { Draft }
import icons { Icon }
import widgets/dialog
import widgets/toasts
import ../../src/party { PartyName }
import ../../src/scores { Scoreboard }
import ./layout { Field }

pub view PartyControls(board: Scoreboard) {
  <div class="cards">
    <Whistle is_over={board.is_over}/>
    <NameForm name={board.party_name}/>
    <div class="card stack">
      <h2>"Accounts"</h2>
      <p>"Invite a neighbor, or turn off an account. An admin can also name more hosts."</p>
      <div class="row"><a class="button" href="/people">"People"</a></div>
    </div>
  </div>
}

view Whistle(is_over: Bool) {
  fn blow() {
    detail = "Open challenges are called off, and nobody can report a new game."
    if await dialog.confirm("End the contest?", detail: detail, accept: "End it") {
      await Server.party.blow_whistle()
    }
  }

  <div class="card stack">
    <h2>"Final whistle"</h2>
    if is_over {
      <p>"The contest is over. Games that were already reported can still be settled."</p>
      <button on.click={await Server.party.resume()}>"Resume play"</button>
    } else {
      <p>"Play is on. Give everyone a few minutes' warning to report their last games."</p>
      <button class="primary" on.click={await blow()}>
        <Icon name={icons.flag}/>"Blow the whistle"
      </button>
    }
  </div>
}

view NameForm(name: PartyName) {
  var draft = Draft.of(name)

  <form
    class="card"
    edits={edit @draft}
    key={1}
    on.submit={
      await Server.party.rename(form)
      toasts.show("Saved.", kind: :success)
    }
  >
    <h2>"Name"</h2>
    <Field label="What visitors see above the score" value={edit @draft} required/>
    <button>"Save"</button>
  </form>
}
