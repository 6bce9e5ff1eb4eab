// A player's details, which they or a host can change.
import editing { Draft }
import widgets/toasts
import ../../src/players { Details, Neighbor }
import ./layout { Field }

pub view PlayerSettings(player: Neighbor) {
  live details = Server.players.details(player.id)
  live is_on_break =
    Server.players.set_on_break.pending_for(player.id)?.is_on_break else player.is_on_break

  <h2>"Playing for the {player.side.team}"</h2>
  <label>
    <input
      type="checkbox"
      role="switch"
      checked={@is_on_break}
      on.change={Server.players.set_on_break(player.id, checked)}
    />
    "Taking a break"
  </label>
  if @details is some(details) { <DetailsForm id={player.id} details={details}/> }
}

view DetailsForm(id: Str, details: Details) {
  var draft = Draft.of(details)

  <form
    edits={edit @draft}
    key={id}
    on.submit={
      await Server.players.update(id, form)
      toasts.show("Saved.", kind: :success)
    }
  >
    <Field label="Name" value={edit @draft.name} required/>
    <Field label="House number" inputmode="numeric" value={edit @draft.house} required/>
    <Field label="What to look for" value={edit @draft.look_for}/>
    <button class="primary">"Save"</button>
  </form>
}
