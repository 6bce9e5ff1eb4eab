// A player's own games: challenging a neighbor, reporting a result, and answering a report.
// Each call is for the caller, unless its `ward_id` names someone whom they look after.
import calls { Edit, Seen }
import server/backend { Tx, User }
import server/private_rows { Private }
import ../share/game { Game, LawnGame }
import ./access
import ./game_rules
import ./moves
import ./players { Named, Neighbor }
import ./state { State }

pub type Answer = moves.Answer
pub type NoteText = state.NoteText
pub type Outcome = moves.Outcome

// Someone from across the street, and how the caller or their `ward` stands with them.
pub data Opponent {
  neighbor: Neighbor,
  ward: Named?,
  game: Game?,
  answers: List<Answer>,
  my_note: NoteText,
}

pub fn Opponent.new(db: State, user: User, ward_id: Text?, id: Str) -> Opponent {
  meeting = access.meeting(db, user.id, ward_id, id)
  Opponent {
    neighbor: players.neighbor(db, id),
    ward: ward_id.map(it => Named(db, it)),
    game: meeting.game,
    answers: if meeting.game is some(game) { moves.open_answers(game, meeting.side) } else { [] },
    my_note: access.own_note(db, user, meeting.player_id, id),
  }
}

export query opponent(user: User, db: State, id: Text, ward_id: Text? = none) -> Opponent {
  Opponent(db, user, ward_id, id)
}

export mutation challenge(
  edit db: State,
  edit tx: Tx,
  opponent_id: Text,
  lawn_game: LawnGame,
  ward_id: Text? = none,
) {
  meeting = access.meeting(db, tx.user_id, ward_id, opponent_id)
  access.check_in_time(db, meeting.game)
  them = access.existing_player(db, opponent_id)
  if them.is_on_break {
    fail calls.invalid("They're taking a break. Try them again later.")
  }

  if not them.has_account and them.guardian_id is none {
    fail calls.invalid("They have no phone, so challenge them in person.")
  }

  game = moves.challenge(meeting.game, meeting.side, lawn_game, tx.now) catch refusal {
    fail calls.invalid(refusal.reason)
  }

  db.set_game(meeting.pair, game)
}

// This takes no `Seen`, since both players often report at the same moment. Whichever report comes
// second answers the first.
export mutation report(
  edit db: State,
  edit tx: Tx,
  opponent_id: Text,
  lawn_game: LawnGame,
  outcome: Outcome,
  ward_id: Text? = none,
) {
  spec me = ward_id else (old tx).user_id

  // The rules would also be kept by a server that took no games, or saved the wrong winner.
  spec was = old db.game_between(me, opponent_id)
  claim if old db.may_play_as(tx.user_id, ward_id)
      and old db.are_opposite(me, opponent_id)
      and not old db.is_over
      and was?.stage is none | some(:challenged(_)) {
    succeeds
  }

  claim if succeeds {
    db.winner_between(me, opponent_id) == if outcome is :lost { some(opponent_id) } else { none }
  }

  claim if succeeds and outcome is :won {
    db.side_of(me) is some(mine)
      and game_rules.says_won(db.game_between(me, opponent_id), mine, lawn_game)
  }

  // The rules know a game only by its name, so they can't tell every rematch from the first game.
  claim if succeeds and was is some(first) and not first.is_challenge() {
    first.stage is :reported(by) and old db.side_of(opponent_id) == by
  }

  meeting = access.meeting(db, tx.user_id, ward_id, opponent_id)
  access.check_in_time(db, meeting.game)
  game = moves.report(meeting.game, meeting.side, lawn_game, outcome, tx.now) catch refusal {
    fail calls.invalid(refusal.reason)
  }

  db.set_game(meeting.pair, game)
}

// allow(mass-assignment): `seen` is only compared with the saved game.
export mutation answer(
  edit db: State,
  edit tx: Tx,
  opponent_id: Text,
  seen: Seen<Game>,
  choice: Answer,
  ward_id: Text? = none,
) {
  spec me = ward_id else (old tx).user_id

  // The loser can always confirm or dispute the win that they've been shown, even after the final
  // whistle.
  claim if old db.may_play_as(tx.user_id, ward_id)
      and old db.are_opposite(me, opponent_id)
      and old db.game_between(me, opponent_id) == seen.value
      and seen.value.stage is :reported(by)
      and old db.side_of(opponent_id) == by
      and choice is :concede | :contest | :deny {
    succeeds
  }

  // Nobody answers a game that they haven't seen, and an objection reaches the hosts.
  claim if succeeds { old db.game_between(me, opponent_id) == seen.value }
  claim if succeeds and choice is :contest | :deny {
    db.game_between(me, opponent_id)?.stage is some(:disputed(_, _))
  }

  claim if succeeds {
    db.winner_between(me, opponent_id) == if choice is :concede { some(opponent_id) } else { none }
  }

  meeting = access.meeting(db, tx.user_id, ward_id, opponent_id)
  game = meeting.game else fail calls.invalid("That game has been called off.")
  seen.check_unchanged(game, message: "That game has changed since you saw it. Have another look.")
  answered = moves.answer(game, meeting.side, choice, tx.now) catch refusal {
    fail calls.forbidden(refusal.reason)
  }

  db.set_game(meeting.pair, answered)
}

export mutation tell_hosts(
  user: User,
  edit db: State,
  opponent_id: Text,
  text: Edit<NoteText>,
  ward_id: Text? = none,
) -> NoteText {
  access.Meeting { player_id, game, .. } = access.meeting(db, user.id, ward_id, opponent_id)
  if game?.stage is not some(:disputed(_, _)) { fail calls.invalid("That game isn't in dispute.") }

  new_text = text.over(access.own_note(db, user, player_id, opponent_id))
  db.notes.put((player_id, opponent_id), Private(player_id, state.Note { text: new_text }))
  new_text
}
