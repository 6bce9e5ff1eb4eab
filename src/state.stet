// What the server saves. Rows are held in memory, and each change is synced to a log on disk before
// the reply is sent. The parts in state/ look rows up, change them, and have the rules.
import unicode
import server/members
import server/private_rows { Private }
import server/saved_state
import server/store
import ../share/game { Game }
import ../share/street { HouseNumber, Side, side_of }
import ./game_rules { Change, part_in }
import ./pair { Pair }
import ./roles { Role }

part state/roster, state/households, state/games, state/denials
part state/rules, state/denial_rules, state/proofs

// A form shows the message that follows each `where`.
pub type UserName = Text
  where not it.is_blank() and it.char_count() <= 100, "Enter a name of up to 100 characters."

pub type PartyName = Text
  where not it.is_blank() and it.char_count() <= 60, "Enter a name of up to 60 characters."

pub type LookFor = Text where it.char_count() <= 80, "Keep it to 80 characters."

// A player's side isn't saved, since it follows from their house number.
pub data Player {
  house: HouseNumber,
  look_for: LookFor = "",  // how a neighbor who has never met them can pick them out
  is_on_break: Bool = false,
  has_account: Bool = true,  // If not, a host or their guardian has added them.

  // The player who looks after them, whose ward they are. A guardian and their wards are a
  // household.
  guardian_id: Text? = none,
}

// That's the name that parties are saved with.
pub Player is store.Row { has_account as "has_phone" }

pub const max_wards = 8

pub data PlayerIndexes { guardian: store.Index<Text> }

pub PlayerIndexes is store.Indexes<Text, Player> {
  fn add_keys(edit self, _id: Text, player: Player) {
    if player.guardian_id is some(id) { @guardian.add(id) }
  }
}

pub type NoteText = Text where it.char_count() <= 500, "Keep it to 500 characters."

// What one player has told the hosts about a dispute. Neighbors have to go on living opposite each
// other, so the other player never sees it.
pub data Note { text: NoteText }

// One player has answered another's report with "We haven't played". Its key says who they are.
pub data Denial {}

// What one end of a past denial is saved under. That's a player's id, or else a *listing*, such as
// "1 kit", which is the house and name of someone who was removed. No id has a space in it.
pub type Bearer = distinct Text

// The reporter, and then the player who denied it. That's not a Pair, since the two may change
// sides once their game has gone.
pub type DenialKey = (Bearer, Bearer)

pub data DenialIndexes { denier: store.Index<Bearer> }

pub DenialIndexes is store.Indexes<DenialKey, Denial> {
  fn add_keys(edit self, key: DenialKey, _denial: Denial) { @denier.add(key.1) }
}

pub data GameIndexes { odd: store.Index<Text>, even: store.Index<Text> }

pub GameIndexes is store.Indexes<Pair, Game> {
  fn add_keys(edit self, pair: Pair, _game: Game) {
    @odd.add(pair.odd)
    @even.add(pair.even)
  }
}

pub type State {
  pub party_name: PartyName = "Our block party",
  pub is_over: Bool = false,  // whether the final whistle has gone

  // By user id, or by an id of its own for a player who has no account. Show these to others, and
  // not email addresses.
  pub names: store.Table<Text, UserName> = store.Table(),

  // By the same ids.
  pub players: store.Table<Text, Player, store.InMemory, PlayerIndexes> = store.Table(),
  pub games: store.Table<Pair, Game, store.InMemory, GameIndexes> = store.Table(),

  // By the ids of the note's author and their opponent. A guardian writes one in their ward's name,
  // so it stays with the ward.
  pub notes: store.Table<(Text, Text), Private<Note>> = store.Table(),

  // The denials that no game shows any more. state/denials.stet says how they're passed on.
  past_denials: store.Table<DenialKey, Denial, store.InMemory, DenialIndexes> = store.Table(),
}

pub State is store.Tables

pub const database = saved_state.Database<State>.new()

// Users sign in with an email address that they've shown is theirs. Their session is in a cookie.
pub const store_options: saved_state.Options = saved_state.Options {
  members: members.Options {
    token_transport: :cookie,
    names: :confirmed_emails,
    // So that an admin who leaves can be removed by another. Any admin can then demote or disable
    // the rest.
    top_role: Role.admin.rank(),
  },
}

pub State is saved_state.Stored {
  keeps_members = true
  keeps_jobs = true
  staff_role = Role.host.rank()  // The lowest rank for an export that takes `Staff`.

  // This runs after every change, whichever mutation made it. If a rule is broken, nothing is
  // saved. Each `proved require` also has `stet prove` show that no mutation can break its rule.
  fn rules(before: State, after: State, edit tx: saved_state.Tx) {
    // A new field won't compile until it's listed here, so that it isn't left without a rule.
    State { party_name, is_over, names: _, players: _, games: _, notes: _, past_denials: _ } = after

    is_same_party = party_name == before.party_name and is_over == before.is_over
    kept_party = tx.keeps_rule(
      "only a host names the party or blows the whistle",
      is_same_party or is_by_host(tx),
    )
    proved require kept_party

    roster_rules(before, after, edit tx)
    household_rules(before, after, edit tx)
    report_rules(before, after, edit tx)
    result_rules(before, after, edit tx)
    note_rules(before, after, edit tx)
    denial_rules(before, after, edit tx)
  }

  // These hold for all of the rows, so a new release also tests them on the data that it starts
  // with.
  fn invariants(before: State, after: State, edit checks: saved_state.Checks) {
    side_invariants(before, after, edit checks)
    household_invariants(before, after, edit checks)
    note_invariants(before, after, edit checks)

    proved require if before.is_valid() and checks.have_passed() { after.is_valid() }
  }
}
