// What the server saves, and the rules that it follows. Rows are held in memory, and each change is
// synced to a log on disk before the reply is sent.
import unicode
import server/members
import server/private_rows { Private }
import server/saved_state
import server/store
import ../share/game { Game }
import ../share/street { HouseNumber, Side, side_of }
import ./game_rules { Change, part_in }
import ./pair { Pair }
import ./roles { Role }

part state/roster, state/households, state/games, state/denials
part state/rules, state/denial_rules, state/proofs

// A form shows the message that follows each `where`.
pub type UserName = Text
  where not it.is_blank() and it.char_count() <= 100, "Enter a name of up to 100 characters."

pub type PartyName = Text
  where not it.is_blank() and it.char_count() <= 60, "Enter a name of up to 60 characters."

pub type LookFor = Text where it.char_count() <= 80, "Keep it to 80 characters."

// A player's side isn't saved, since it follows from their house number.
pub data Player {
  house: HouseNumber,
  look_for: LookFor = "",  // how a neighbor who has never met them can pick them out
  is_on_break: Bool = false,
  has_phone: Bool = true,  // If not, someone else has added them, and they have no account.

  // The player who looks after them, whose ward they are. A guardian and their wards are a
  // household.
  guardian_id: Text? = none,
}

pub const max_wards = 8

pub data PlayerIndexes { guardian: store.Index<Text> }

pub PlayerIndexes is store.Indexes<Text, Player> {
  fn add_keys(edit self, _id: Text, player: Player) {
    if player.guardian_id is some(id) { @guardian.add(id) }
  }
}

pub type NoteText = Text where it.char_count() <= 500, "Keep it to 500 characters."

// What one player has told the hosts about a dispute. Neighbors have to go on living opposite each
// other, so the other player never sees it.
pub data Note { text: NoteText }

// One player has answered another's report with "We haven't played". Its key says who they are.
pub data Denial {}

pub data DenialIndexes { denier: store.Index<Text> }

pub DenialIndexes is store.Indexes<(Text, Text), Denial> {
  fn add_keys(edit self, key: (Text, Text), _denial: Denial) { @denier.add(key.1) }
}

pub data GameIndexes { odd: store.Index<Text>, even: store.Index<Text> }

pub GameIndexes is store.Indexes<Pair, Game> {
  fn add_keys(edit self, pair: Pair, _game: Game) {
    @odd.add(pair.odd)
    @even.add(pair.even)
  }
}

pub type State {
  pub party_name: PartyName = "Our block party",
  pub is_over: Bool = false,  // whether the final whistle has gone

  // By user id, or by an id of its own for a player who has no account. Show these to others, and
  // not email addresses.
  pub names: store.Table<Text, UserName> = store.Table(),

  // By the same ids.
  pub players: store.Table<Text, Player, store.InMemory, PlayerIndexes> = store.Table(),
  pub games: store.Table<Pair, Game, store.InMemory, GameIndexes> = store.Table(),

  // By the ids of the note's author and their opponent. A guardian writes one in their ward's name,
  // so it stays with the ward.
  pub notes: store.Table<(Text, Text), Private<Note>> = store.Table(),

  // The denials that no game shows any more, by the ids of the reporter and of the player who
  // denied it. That's not a Pair, since the two may change sides once their game has gone. When a
  // ward leaves a household, theirs are copied to their guardian's id. When anyone leaves the
  // roster, theirs are copied to their `listing`, and from there to whoever comes to have it.
  past_denials: store.Table<(Text, Text), Denial, store.InMemory, DenialIndexes> = store.Table(),
}

pub State is store.Tables

pub const database = saved_state.Database<State>.new()

// Users sign in with an email address that they've shown is theirs. Their session is in a cookie.
pub const store_options: saved_state.Options = saved_state.Options {
  members: members.Options {
    token_transport: :cookie,
    names: :confirmed_emails,
    // So that an admin who leaves can be removed by another. Any admin can then demote or disable
    // the rest.
    top_role: Role.admin.rank(),
  },
}

pub State is saved_state.Stored {
  keeps_members = true
  keeps_jobs = true
  staff_role = Role.host.rank()  // The lowest rank for an export that takes `Staff`.

  // This runs after every change, whichever mutation made it. If a rule is broken, nothing is
  // saved. Each `proved require` also has `stet prove` show that no mutation can break its rule.
  fn rules(before: State, after: State, edit tx: saved_state.Tx) {
    State { party_name, is_over, names, players, games, notes, past_denials } = after
    is_host = tx.role >= Role.host.rank()

    is_same_party = party_name == before.party_name and is_over == before.is_over
    kept_party =
      tx.keeps_rule("only a host names the party or blows the whistle", is_same_party or is_host)
    proved require kept_party

    only_own_details = names.all_changes(
      before.names,
      (id, _, _) => is_own_entry(before, after, tx.user_id, id),
    )
      and players.all_changes(
        before.players,
        (id, _, _) => is_own_entry(before, after, tx.user_id, id),
      )
    kept_details = tx.keeps_rule(
      "only you, your guardian and the hosts can change your details",
      only_own_details or is_host,
    )
    proved require kept_details

    hosts_choose = players.all_changes(before.players, (_, old_player, new_player) => {
      player = new_player else return true
      if player.guardian_id == old_player?.guardian_id { return true }
      if old_player is none and player.guardian_id == tx.user_id { return true }
      is_host and old_player?.guardian_id != tx.user_id
    })

    kept_hosts_choose =
      tx.keeps_rule("only a host who isn't their guardian hands a player on", hosts_choose)
    proved require kept_hosts_choose

    few_wards = players.all_new_values(
      before.players,
      player => player.guardian_id,
      guardian_id => {
        id = guardian_id else return true
        after.ward_count(id) <= 8
      },
    )

    kept_few_wards = tx.keeps_rule("nobody looks after more than eight players", few_wards)
    proved require kept_few_wards

    // `invariants` guards this. Here it's proved that no mutation would be stopped by that guard.
    if not tx.skips_proof {
      proved require if before.is_valid() { after.households_are_whole() }
    }

    // This isn't an invariant, since an earlier release may have saved two such players.
    no_namesakes = names.all_changes(before.names, (id, old_name, new_name) => {
      new_name == old_name or not after.has_namesake(id)
    })
      and players.all_changes(before.players, (id, old_player, new_player) => {
        new_player?.house == old_player?.house or not after.has_namesake(id)
      })

    kept_no_namesakes =
      tx.keeps_rule("no change gives two players one name at one house", no_namesakes)
    proved require kept_no_namesakes

    own_notes = notes.all_changes(before.notes, (key, _, note) => {
      note is none or (before.acts_for(tx.user_id, key.0) and note?.owner == key.0)
    })

    kept_own_notes = tx.keeps_rule("nobody writes a note in another's name", own_notes)
    proved require kept_own_notes

    notes_stay = notes.all_changes(before.notes, (key, _, note) => {
      note is not none
        or before.acts_for(tx.user_id, key.0)
        or not after.are_in_dispute(key.0, key.1)
    })

    // Its proof needs to know that two people's game is only ever saved one way round.
    tx.guard_rule("while a dispute is open, only a note's author can remove it", notes_stay)
    if not tx.skips_proof {
      proved require if before.is_valid() { notes_stay }
    }

    to_own_games = games.all_changes(before.games, (pair, old_game, new_game) => {
      change_by(tx, before, pair, old_game, new_game).is_by_player_or_host()
    })

    kept_to_own_games =
      tx.keeps_rule("only its players and the hosts can touch a game", to_own_games)
    proved require kept_to_own_games

    loser_confirms = games.all_changes(before.games, (pair, old_game, new_game) => {
      change_by(tx, before, pair, old_game, new_game).is_confirmed_by_loser_or_host()
    })

    tx.guard_rule("only the loser or a host confirms a win", loser_confirms)

    // This is the harm that the rule above is for, so it doesn't ask who is playing which part.
    no_own_wins = games.all_changes(before.games, (pair, old_game, new_game) => {
      some(:won(side, _)) = new_game?.stage else return true
      winner = pair.player(side)
      new_game == old_game
        or not (before.acts_for(tx.user_id, winner) or after.acts_for(tx.user_id, winner))
    })

    tx.guard_rule("nobody confirms a win for their own household", no_own_wins)

    results = games.all_changes(before.games, (pair, old_game, new_game) => {
      change_by(tx, before, pair, old_game, new_game).keeps_confirmed_result()
    })

    kept_results = tx.keeps_rule("only a host can change a confirmed result", results)
    proved require kept_results

    own_words = games.all_changes(before.games, (pair, old_game, new_game) => {
      change_by(tx, before, pair, old_game, new_game).speaks_only_for_self()
    })

    tx.guard_rule("nobody reports or disputes in another's name", own_words)

    first_games = games.all_changes(before.games, (pair, old_game, new_game) => {
      change_by(tx, before, pair, old_game, new_game).keeps_first_game()
    })

    tx.guard_rule("only the first game counts", first_games)

    // Their proofs need to know that no user acts for both players of a game.
    if not tx.skips_proof {
      proved require if before.is_valid() { loser_confirms }
      proved require if before.is_valid() { no_own_wins }
      proved require if before.is_valid() { own_words }
      proved require if before.is_valid() { first_games }
    }

    in_time = games.all_changes(before.games, (pair, old_game, new_game) => {
      not before.is_over or not change_by(tx, before, pair, old_game, new_game).adds_game()
    })

    kept_in_time = tx.keeps_rule("no new game is reported after the final whistle", in_time)
    proved require kept_in_time

    denials_last = games.all_changes(before.games, (pair, old_game, new_game) => {
      key = denial_in(pair, old_game) else return true
      denial_in(pair, new_game) == key or past_denials.has(key)
    }) and past_denials.all_changes(before.past_denials, (_, _, denial) => denial is not none)

    kept_denials = tx.keeps_rule("a denial is never forgotten", denials_last)
    proved require kept_denials

    denials_stay = players.all_changes(before.players, (id, old_player, new_player) => {
      guardian_id = old_player?.guardian_id else return true
      new_player?.guardian_id == guardian_id
        or before.deniers_of(id).all(denier => past_denials.has((guardian_id, denier)))
    })

    kept_denials_stay =
      tx.keeps_rule("a household keeps the denials of a ward who leaves", denials_stay)
    proved require kept_denials_stay

    denials_wait = players.all_changes(before.players, (id, _, new_player) => {
      new_player is not none or leaves_denials(before, after, id)
    })

    kept_denials_wait =
      tx.keeps_rule("a removed player's denials stay with their name and house", denials_wait)
    proved require kept_denials_wait

    denials_return = names.all_changes(
      before.names,
      (id, _, _) => takes_on_denials(before, after, id),
    ) and players.all_changes(before.players, (id, _, _) => takes_on_denials(before, after, id))
    kept_denials_return =
      tx.keeps_rule("whoever comes to have a name and house carries its denials", denials_return)
    proved require kept_denials_return

    real_denials = past_denials.all_changes(before.past_denials, (key, old_denial, _) => {
      old_denial is not none
        or before.household_of(key.0).any(id => before.was_denied(id, key.1))
        or is_taken_on(before, after, key)
        or before.players.all()
          .keys()
          .any(id => not players.has(id) and is_left_by(before, id, key))
    })

    kept_real_denials = tx.keeps_rule("nobody makes up a denial", real_denials)
    proved require kept_real_denials
  }

  // These hold for all of the rows, so a new release also tests them on the data that it starts
  // with.
  fn invariants(before: State, after: State, edit checks: saved_state.Checks) {
    State { players, games, notes, .. } = after

    // It takes two rules to keep a game across the street, since a player can change houses.
    is_across = games.all_changes(before.games, (pair, old_game, new_game) => {
      is_new = old_game is none and new_game is not none
      not is_new or after.is_across_street(pair)
    })

    kept_across = checks.keeps_rule("a game is between an odd house and an even one", is_across)
    proved require kept_across

    sides_stay = players.all_changes(before.players, (id, old_player, new_player) => {
      old_side = old_player.map(player => side_of(player.house))
      new_side = new_player.map(player => side_of(player.house))
      old_side is none
        or new_side == old_side
        or (games.count_by(it => it.odd, id) == 0 and games.count_by(it => it.even, id) == 0)
    })

    kept_sides = checks.keeps_rule("a player who has a game stays on their side", sides_stay)
    proved require kept_sides

    // A household can be broken by a change to a ward, or to their guardian.
    wards_stay = players.all_changes(before.players, (id, _, _) => after.lives_with_guardian(id))
    checks.guard_rule("a ward has no account, and lives with a guardian who has one", wards_stay)

    guardians_stay = players.all_changes(before.players, (id, _, _) => {
      after.wards_of(id).all(ward => after.lives_with_guardian(ward))
    })

    checks.guard_rule("a guardian leaves no ward behind", guardians_stay)

    // This takes two rules as well, since a note can be added, or its dispute can end.
    is_on_dispute = notes.all_changes(before.notes, (key, _, note) => {
      note is none or after.are_in_dispute(key.0, key.1)
    })

    kept_on_dispute = checks.keeps_rule("a note can only be added to a dispute", is_on_dispute)
    proved require kept_on_dispute

    none_left = games.all_changes(before.games, (pair, old_game, new_game) => {
      has_ended = is_disputed(old_game) and not is_disputed(new_game)
      not has_ended or not (notes.has((pair.odd, pair.even)) or notes.has((pair.even, pair.odd)))
    })

    kept_none_left = checks.keeps_rule("a dispute can't end and leave a note behind", none_left)
    proved require kept_none_left

    proved require if before.is_valid() and checks.have_passed() { after.is_valid() }
  }
}
