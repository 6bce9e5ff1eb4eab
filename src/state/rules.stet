// What `State.rules` and `State.invariants` check, apart from denials. A rule is about how the rows
// may change, and an invariant about what's true of all of them.
part of state

fn is_by_host(tx: saved_state.Tx) -> Bool { tx.role >= Role.host.rank() }

// ## The roster

fn roster_rules(before: State, after: State, edit tx: saved_state.Tx) {
  State { names, players, .. } = after

  only_own_details = names.all_changes(
    before.names,
    (id, _, _) => is_own_entry(before, after, tx.user_id, id),
  )
    and players.all_changes(
      before.players,
      (id, _, _) => is_own_entry(before, after, tx.user_id, id),
    )
  kept_details = tx.keeps_rule(
    "only you, your guardian and the hosts can change your details",
    only_own_details or is_by_host(tx),
  )
  proved require kept_details

  // This isn't an invariant, since an earlier release may have saved two such players.
  no_namesakes = names.all_changes(before.names, (id, old_name, new_name) => {
    new_name == old_name or not after.has_namesake(id)
  })
    and players.all_changes(before.players, (id, old_player, new_player) => {
      new_player?.house == old_player?.house or not after.has_namesake(id)
    })

  kept_no_namesakes =
    tx.keeps_rule("no change gives two players one name at one house", no_namesakes)
  proved require kept_no_namesakes
}

// Whether this is the user, one of their wards, or a newcomer whom they're adding as one.
fn is_own_entry(before: State, after: State, user_id: Str, id: Str) -> Bool {
  is_new = not before.names.has(id) and not before.players.has(id)
  before.acts_for(user_id, id) or (is_new and after.guardian_of(id) == user_id)
}

fn State.has_namesake(self, id: Str) -> Bool {
  @players.get(id) is some(player)
    and @names.get(id) is some(name)
    and @namesake(id, name, player.house) is not none
}

// ## Households

fn household_rules(before: State, after: State, edit tx: saved_state.Tx) {
  hosts_choose = after.players.all_changes(before.players, (_, old_player, new_player) => {
    player = new_player else return true
    if player.guardian_id == old_player?.guardian_id { return true }
    if old_player is none and player.guardian_id == tx.user_id { return true }
    is_by_host(tx) and old_player?.guardian_id != tx.user_id
  })

  kept_hosts_choose =
    tx.keeps_rule("only a host who isn't their guardian hands a player on", hosts_choose)
  proved require kept_hosts_choose

  few_wards = after.players.all_new_values(
    before.players,
    player => player.guardian_id,
    guardian_id => {
      id = guardian_id else return true
      after.ward_count(id) <= 8
    },
  )

  kept_few_wards = tx.keeps_rule("nobody looks after more than eight players", few_wards)
  proved require kept_few_wards

  // The invariants below guard this. Here it's proved that no mutation would be stopped by them.
  if not tx.skips_proof {
    proved require if before.is_valid() { after.households_are_whole() }
  }
}

fn household_invariants(before: State, after: State, edit checks: saved_state.Checks) {
  // A household can be broken by a change to a ward, or to their guardian.
  wards_stay =
    after.players.all_changes(before.players, (id, _, _) => after.lives_with_guardian(id))
  checks.guard_rule("a ward has no account, and lives with a guardian who has one", wards_stay)

  guardians_stay = after.players.all_changes(before.players, (id, _, _) => {
    after.wards_of(id).all(ward => after.lives_with_guardian(ward))
  })

  checks.guard_rule("a guardian leaves no ward behind", guardians_stay)
}

// This is true of anyone who has no guardian.
fn State.lives_with_guardian(self, id: Str) -> Bool {
  ward = @players.get(id) else return true
  guardian_id = ward.guardian_id else return true
  guardian = @players.get(guardian_id) else return false
  guardian.house == ward.house and guardian.has_account and not ward.has_account
}

// ## Games

fn report_rules(before: State, after: State, edit tx: saved_state.Tx) {
  to_own_games = after.games.all_changes(before.games, (pair, old_game, new_game) => {
    change_by(tx, before, pair, old_game, new_game).is_by_player_or_host()
  })

  kept_to_own_games = tx.keeps_rule("only its players and the hosts can touch a game", to_own_games)
  proved require kept_to_own_games

  in_time = after.games.all_changes(before.games, (pair, old_game, new_game) => {
    not before.is_over or not change_by(tx, before, pair, old_game, new_game).adds_game()
  })

  kept_in_time = tx.keeps_rule("no new game is reported after the final whistle", in_time)
  proved require kept_in_time

  own_words = after.games.all_changes(before.games, (pair, old_game, new_game) => {
    change_by(tx, before, pair, old_game, new_game).speaks_only_for_self()
  })

  tx.guard_rule("nobody reports or disputes in another's name", own_words)

  first_games = after.games.all_changes(before.games, (pair, old_game, new_game) => {
    change_by(tx, before, pair, old_game, new_game).keeps_first_game()
  })

  tx.guard_rule("only the first game counts", first_games)

  // Their proofs need to know that no user acts for both players of a game.
  if not tx.skips_proof {
    proved require if before.is_valid() { own_words }
    proved require if before.is_valid() { first_games }
  }
}

fn result_rules(before: State, after: State, edit tx: saved_state.Tx) {
  results = after.games.all_changes(before.games, (pair, old_game, new_game) => {
    change_by(tx, before, pair, old_game, new_game).keeps_confirmed_result()
  })

  kept_results = tx.keeps_rule("only a host can change a confirmed result", results)
  proved require kept_results

  loser_confirms = after.games.all_changes(before.games, (pair, old_game, new_game) => {
    change_by(tx, before, pair, old_game, new_game).is_confirmed_by_loser_or_host()
  })

  tx.guard_rule("only the loser or a host confirms a win", loser_confirms)

  // This is the harm that the rule above is for, so it doesn't ask who is playing which part.
  no_own_wins = after.games.all_changes(before.games, (pair, old_game, new_game) => {
    some(:won(side, _)) = new_game?.stage else return true
    winner = pair.player(side)
    new_game == old_game
      or not (before.acts_for(tx.user_id, winner) or after.acts_for(tx.user_id, winner))
  })

  tx.guard_rule("nobody confirms a win for their own household", no_own_wins)

  // Their proofs need to know that no user acts for both players of a game.
  if not tx.skips_proof {
    proved require if before.is_valid() { loser_confirms }
    proved require if before.is_valid() { no_own_wins }
  }
}

// `db` is the state before the change, which says whom the user looks after.
fn change_by(tx: saved_state.Tx, db: State, pair: Pair, before: Game?, after: Game?) -> Change {
  Change { by: part_in(db, pair, tx.user_id, is_host: is_by_host(tx)), before, after }
}

fn side_invariants(before: State, after: State, edit checks: saved_state.Checks) {
  State { players, games, .. } = after

  // It takes two rules to keep a game across the street, since a player can change houses.
  is_across = games.all_changes(before.games, (pair, old_game, new_game) => {
    is_new = old_game is none and new_game is not none
    not is_new or after.is_across_street(pair)
  })

  kept_across = checks.keeps_rule("a game is between an odd house and an even one", is_across)
  proved require kept_across

  sides_stay = players.all_changes(before.players, (id, old_player, new_player) => {
    old_side = old_player.map(player => side_of(player.house))
    new_side = new_player.map(player => side_of(player.house))
    old_side is none
      or new_side == old_side
      or (games.count_by(it => it.odd, id) == 0 and games.count_by(it => it.even, id) == 0)
  })

  kept_sides = checks.keeps_rule("a player who has a game stays on their side", sides_stay)
  proved require kept_sides
}

fn State.is_across_street(self, pair: Pair) -> Bool {
  @side_of(pair.odd) == :odd and @side_of(pair.even) == :even
}

// ## Notes on disputes

fn note_rules(before: State, after: State, edit tx: saved_state.Tx) {
  own_notes = after.notes.all_changes(before.notes, (key, _, note) => {
    note is none or (before.acts_for(tx.user_id, key.0) and note?.owner == key.0)
  })

  kept_own_notes = tx.keeps_rule("nobody writes a note in another's name", own_notes)
  proved require kept_own_notes

  notes_stay = after.notes.all_changes(before.notes, (key, _, note) => {
    note is not none or before.acts_for(tx.user_id, key.0) or not after.are_in_dispute(key.0, key.1)
  })

  // Its proof needs to know that two people's game is only ever saved one way round.
  tx.guard_rule("while a dispute is open, only a note's author can remove it", notes_stay)
  if not tx.skips_proof {
    proved require if before.is_valid() { notes_stay }
  }
}

fn note_invariants(before: State, after: State, edit checks: saved_state.Checks) {
  State { games, notes, .. } = after

  // This takes two rules, since a note can be added, or its dispute can end.
  is_on_dispute = notes.all_changes(before.notes, (key, _, note) => {
    note is none or after.are_in_dispute(key.0, key.1)
  })

  kept_on_dispute = checks.keeps_rule("a note can only be added to a dispute", is_on_dispute)
  proved require kept_on_dispute

  none_left = games.all_changes(before.games, (pair, old_game, new_game) => {
    has_ended = is_disputed(old_game) and not is_disputed(new_game)
    not has_ended or not (notes.has((pair.odd, pair.even)) or notes.has((pair.even, pair.odd)))
  })

  kept_none_left = checks.keeps_rule("a dispute can't end and leave a note behind", none_left)
  proved require kept_none_left
}

fn is_disputed(game: Game?) -> Bool { game?.stage is some(:disputed(_, _)) }

fn State.are_in_dispute(self, first: Str, second: Str) -> Bool {
  is_disputed(@games.get(Pair { odd: first, even: second }))
    or is_disputed(@games.get(Pair { odd: second, even: first }))
}
