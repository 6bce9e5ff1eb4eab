// Parties that earlier releases saved. The first let two players share a name and a house, and
// neither had households.
import server/members
import server/private_rows { Private }
import server/rules
import server/saved_state
import server/scenarios
import server/store
import ../share/game { LawnGame, Stage }
import ../share/street { HouseNumber }
import ./helpers/accounts { signed_in }
import ./helpers/neighbors { add_ward, edit_details, returning, roster_of }
import ./helpers/playing { beat, report_game, ruling, score }
import ./main
import ./pair { Pair }
import ./players
import ./referee
import ./state { Denial, LookFor, Note, UserName }

// A player, from before anyone had a guardian.
data Player {
  house: HouseNumber,
  look_for: LookFor = "",
  is_on_break: Bool = false,
  has_phone: Bool = true,
}

// A game, from before a result kept its loser's claim.
data Game { lawn_game: LawnGame, stage: Stage, changed_at: Moment }

// The tables with none of State's rules, to save what today's server wouldn't.
type OlderState {
  names: store.Table<Text, UserName> = store.Table(),
  players: store.Table<Text, Player> = store.Table(),
  games: store.Table<Pair, Game> = store.Table(),
  notes: store.Table<(Text, Text), Private<Note>> = store.Table(),
  past_denials: store.Table<(Text, Text), Denial> = store.Table(),
}

OlderState is store.Tables

OlderState is saved_state.Stored {
  keeps_members = true

  fn rules(_before: OlderState, _after: OlderState, edit _tx: saved_state.Tx) {}
}

type History = none_yet | quarrels | results

fn save_older_party(history: History) {
  database = saved_state.Database<OlderState>.new()
  with saved_state.Store = database.open(state.store_options) {
    password = members.hash_password("a-password", database)
    for (login, name, house) in [("ann", "Ann", 1), ("bo1", "Bo", 2), ("bo2", "Bo", 2)] {
      database.change(rules.no_caller(), (db, tx) => {
        member = members.add_account(edit tx, "{login}@example.com", password, database)
        db.names.put(member.id, name)
        db.players.put(member.id, Player { house })
      })
    }

    database.change(rules.no_caller(), (db, _) => match history {
      :none_yet => {}
      :quarrels => add_quarrels(edit db)
      :results => add_results(edit db)
    })

    database.close()
  }
}

// One Bo has denied an earlier report of Ann's, and the other is denying one now.
fn add_quarrels(edit db: OlderState) {
  [ann, bo, other_bo] = db.players.all().to_list().sorted_by(it => it.1.house).map(it => copy it.0)
    else panic("three have joined")
  db.past_denials.put((ann, other_bo), Denial {})
  db.games.put(
    Pair { odd: ann, even: bo },
    Game { lawn_game: "Kubb", stage: :disputed(:odd, :not_played), changed_at: Moment.epoch() },
  )
  db.notes.put((bo, ann), Private(bo, Note { text: "I was at the grill" }))
  db.names.put("gran", "Gran")
  db.players.put("gran", Player { house: 1, has_phone: false })
}

// Ann has beaten each Bo at Bocce.
fn add_results(edit db: OlderState) {
  ids = db.players.all().to_list().sorted_by(it => it.1.house).map(it => copy it.0)
  won = Game { lawn_game: "Bocce", stage: :won(:odd, :host), changed_at: Moment.epoch() }
  for bo in ids[1..] { db.games.put(Pair { odd: ids[0], even: bo }, won) }
}

fn serve_results() -> u8 {
  save_older_party(:results) catch e { panic("it couldn't be saved: {e}") }
  main.main()
}

fn serve_quarrels() -> u8 {
  save_older_party(:quarrels) catch e { panic("it couldn't be saved: {e}") }
  main.main()
}

fn serve_older_party() -> u8 {
  save_older_party(:none_yet) catch e { panic("it couldn't be saved: {e}") }
  main.main()
}

const with_admin: [Str] = ["ADMIN_EMAIL=admin@example.com", "ADMIN_PASSWORD=a-password"]

test "a party with two players called Bo at 2 still opens, and they can carry on" with scenarios {
  login = each("bo1", "bo2")
  scenarios.run(serve_older_party, () => {
    (ann, bo) = (returning("ann"), returning(login))
    expect roster_of(ann.client) == "Ann 1, Bo 2, Bo 2"
    beat(bo, ann)
    expect score() == (0, 1)

    edit_details(bo, look_for: "Red hat")
    bo.client.send(Server.players.set_on_break(bo.id, true))
    expect edit_details(bo, name: "BO") fails e and e.kind is :invalid
    edit_details(bo, name: "Bo Jr")
    expect edit_details(bo, name: "Bo") fails e
      and e.message.starts_with("There's already a Bo at number 2.")
    saved = bo.client.send(Server.players.me()).player else panic("he's still on the roster")
    expect saved.name == "Bo Jr" and saved.look_for == "Red hat" and saved.is_on_break
  })
}

test "a party from before households keeps its dispute, note and denial, with no guardians"
    with scenarios {
  scenarios.run(serve_quarrels, settings: with_admin, () => {
    (admin, ann) = (signed_in("admin"), returning("ann"))
    everyone = admin.send(Server.players.roster())
    expect everyone.filter(it => not it.has_account).map(it => it.name) == ["Gran"]
    expect everyone.all(it => it.guardian is none)
    [dispute] = admin.send(Server.referee.matches()) else panic("one game was saved")
    expect dispute.game.stage == :disputed(:odd, :not_played)
      and dispute.even_note == "I was at the grill"

    kit = add_ward(ann, "Kit")
    for login in ["bo1", "bo2"] { report_game(kit, returning(login), :won) }
    expect admin.send(Server.referee.matches()).count(it => it.was_denied_before) == 2
  })
}

test "a result that was saved without its loser's claim keeps its lawn game" with scenarios {
  scenarios.run(serve_results, settings: with_admin, () => {
    admin = signed_in("admin")
    admin.send(ruling(returning("ann"), returning("bo1"), :point_to(:even)))
    expect admin.send(Server.referee.matches()).map(it => it.game.lawn_game) == ["Bocce", "Bocce"]
    expect score() == (1, 1)
  })
}
