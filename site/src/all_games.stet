// The hosts' table of every game, from which they can open one to correct it.
import fields
import extra/data_table { DataTable, FilterOption, column }
import widgets/dialog
import widgets/relative_time { RelativeTime }
import ../../src/referee { Match }
import ./match_card { MatchCard, Status, StatusBadge, key_of, player_on, status_of }

pub data GameRow {
  id: Text,
  players: Text,
  lawn_game: Text,
  winner: Text,
  status: Status,
  changed_at: Moment,
}

pub GameRow is fields.Fields

fn GameRow.new(listed: Match) -> GameRow {
  Match { odd, even, game, .. } = listed
  GameRow {
    id: key_of(listed),
    players: "{odd.name} ({odd.house}) and {even.name} ({even.house})",
    lawn_game: game.lawn_game,
    winner: if game.winner() is some(side) { player_on(listed, side).name } else { "" },
    status: status_of(game),
    changed_at: game.changed_at,
  }
}

pub view AllGames(matches: List<Match>, is_over: Bool) {
  var open_id = ""
  live opened = matches.first_where(listed => key_of(listed) == @open_id)
  live statuses = Status.all.map(status => FilterOption { value: status.name, label: status.label })
  live columns = [
    column("players", "Players", cell_class: "wrap"),
    column("lawn_game", "Game"),
    column("winner", "Winner"),
    column("status", "Status", options: @statuses),
    column("changed_at", "When"),
    data_table.actions_column("Review", width: 110),
  ]
  live rows = matches.map(listed => GameRow(listed))
  live table = data_table.table(@rows, row => row.id, @columns, default_sort: "-changed_at")

  // Otherwise the dialog would open again by itself when those two start another game.
  task forget_removed_game {
    run while @opened is none

    @open_id = ""
  }

  <DataTable table={@table} label="All games" empty="Nobody has played yet.">
    view cell(row, field) {
      match field {
        "status" => <StatusBadge status={row.status}/>
        "changed_at" => <RelativeTime at={row.changed_at} is_past={true}/>
        "actions" => <button
          class="small"
          aria-label="Review {row.players}"
          on.click={@open_id = row.id}
        >
          "Review"
        </button>
        else => "{@table.cell_text(row, field)}"
      }
    }
  </DataTable>
  if @opened is some(listed) {
    <dialog.Dialog aria-label="Review a game" on.close={@open_id = ""}>
      <div class="stack">
        <MatchCard listed={listed} is_over={is_over} on.ruled={@open_id = ""}/>
        <button on.click={@open_id = ""}>"Close"</button>
      </div>
    </dialog.Dialog>
  }
}
