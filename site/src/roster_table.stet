// The hosts' list of players, where they add, correct and remove people.
import editing { Draft }
import fields
import icons { Icon }
import extra/data_table { DataTable, column }
import widgets/dialog
import widgets/toasts
import ../../src/players { Neighbor }
import ../../src/roster { Care }
import ./details_form { PlayerSettings }
import ./layout { Field }
import ./neighbor_tag { WithGuardian, is_reachable }

pub data RosterRow { id: Text, name: Text, guardian: Text?, house: Int, team: Text, remark: Text }

pub RosterRow is fields.Fields

fn RosterRow.new(player: Neighbor) -> RosterRow {
  remark = if player.is_on_break {
    "On a break"
  } else if is_reachable(player) {
    ""
  } else {
    "No phone"
  }

  RosterRow {
    id: player.id,
    name: player.name,
    guardian: player.guardian?.name,
    house: player.house,
    team: player.side.team,
    remark,
  }
}

pub view RosterTable(everyone: List<Neighbor>) {
  var open_id = ""
  var is_adding = false
  live opened = everyone.first_where(player => player.id == @open_id)
  live columns = [
    column("name", "Name", cell_class: "wrap"),
    column("house", "House"),
    column("team", "Side", filter: true),
    column("remark", "Status"),
    data_table.actions_column("Edit", width: 90),
  ]
  live rows = everyone.map(player => RosterRow(player))
  live table = data_table.table(@rows, row => row.id, @columns, default_sort: "house")

  // Otherwise the dialog would open again by itself if they rejoin.
  task forget_removed_player {
    run while @opened is none

    @open_id = ""
  }

  <DataTable table={@table} label="Roster" empty="Nobody has joined yet.">
    view buttons() {
      <button on.click={@is_adding = true}>
        <Icon name={icons.user_plus}/>"Add someone with no phone"
      </button>
    }
    view cell(row, field) {
      match field {
        "name" => <div>{row.name} <WithGuardian name={row.guardian}/></div>
        "house" => "{row.house}"
        "actions" => <button
          class="small"
          aria-label="Edit {row.name}"
          on.click={@open_id = row.id}
        >
          "Edit"
        </button>
        else => "{@table.cell_text(row, field)}"
      }
    }
  </DataTable>
  if @is_adding { <AddDialog on.close={@is_adding = false}/> }
  if @opened is some(player) {
    <EditDialog player={player} everyone={everyone} on.close={@open_id = ""}/>
  }
}

view AddDialog(on.close) {
  <dialog.Dialog aria-label="Add someone with no phone" on.close={on.close()}>
    <form
      on.submit={
        await Server.roster.add(form)
        await on.close()
      }
    >
      <h2>"Add someone with no phone"</h2>
      <p class="muted">
        "They play like anyone else. When they lose, a host confirms it for them, unless you choose someone to look after them, under Edit."
      </p>
      <Field label="Name" name="name" required autocomplete="off"/>
      <Field label="House number" name="house" inputmode="numeric" required/>
      <Field label="What to look for (optional)" name="look_for"/>
      <footer>
        <button class="primary">"Add"</button>
        <button type="button" on.click={on.close()}>"Cancel"</button>
      </footer>
    </form>
  </dialog.Dialog>
}

view EditDialog(player: Neighbor, everyone: List<Neighbor>, on.close) {
  fn remove() {
    question = "Take {player.name} off the roster?"
    if await dialog.confirm(question, accept: "Yes, remove", is_destructive: true) {
      await Server.roster.remove(player.id)
      await on.close()
    }
  }

  <dialog.Dialog aria-label="Edit {player.name}" on.close={on.close()}>
    <div class="stack">
      <PlayerSettings player={player}/>
      if not player.has_account { <GuardianForm player={player} everyone={everyone}/> }
      <div class="row">
        <button class="ghost danger" on.click={await remove()}>"Remove from the roster"</button>
        <button class="end" on.click={on.close()}>"Close"</button>
      </div>
    </div>
  </dialog.Dialog>
}

view GuardianForm(player: Neighbor, everyone: List<Neighbor>) {
  var draft = Draft.of(Care { guardian_id: player.guardian?.id })

  <form
    edits={edit @draft}
    key={player.id}
    on.submit={
      await Server.roster.set_guardian(player.id, form)
      toasts.show("Saved.", kind: :success)
    }
  >
    <label>
      "Looked after by"
      <select value={edit @draft.guardian_id}>
        <option value="">"Nobody"</option>
        for other in everyone if other.has_account and other.house == player.house {
          <option value={other.id}>{other.name}</option>
        }
      </select>
    </label>
    <button>"Save this choice"</button>
  </form>
}
