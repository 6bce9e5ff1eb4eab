// A host's form for a result that two people have told them.
import text_search
import widgets/combobox { Option, SearchableSelect }
import widgets/dialog
import widgets/toasts
import ../../share/game { LawnGame }
import ../../src/players { Neighbor }
import ../../src/referee
import ./lawn_game_field { LawnGameField }
import ./match_card { confirm_despite_denial }

pub view RecordGameDialog(roster: List<Neighbor>, on.close) {
  fn record(winner_id: Text, loser_id: Text, lawn_game: LawnGame) {
    await Server.referee.record(winner_id, loser_id, lawn_game) catch refusal {
      if not await confirm_despite_denial(refusal) { return }
      await Server.referee.record(winner_id, loser_id, lawn_game, is_warned: true)
    }

    toasts.show("The game has been recorded.", kind: :success)
    await on.close()
  }

  <dialog.Dialog aria-label="Record a game" on.close={on.close()}>
    // allow(unchecked-edit): This adds a game, and its fields never hold saved values.
    <form on.submit={await record(form)}>
      <h2>"Record a game"</h2>
      <PlayerField label="Winner" name="winner_id" roster={roster}/>
      <PlayerField label="Loser" name="loser_id" roster={roster}/>
      <LawnGameField/>
      <footer>
        <button class="primary">"Give the point"</button>
        <button type="button" on.click={on.close()}>"Cancel"</button>
      </footer>
    </form>
  </dialog.Dialog>
}

view PlayerField(label: Str, name: HtmlName, roster: List<Neighbor>) {
  var search = ""
  live options = roster
    .map(player => Option { value: player.id, label: "{player.name} ({player.house})" })
    .filter(option => text_search.contains(option.label, @search))

  <div>
    <label>
      {label}
      <SearchableSelect
        name={name}
        options={@options}
        on.search={@search = value}
        placeholder="Name or house number"
        required
      />
    </label>
  </div>
}
