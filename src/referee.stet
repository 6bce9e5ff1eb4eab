// What hosts do to other people's games.
import calls { Seen }
import server/backend { Staff, Tx }
import ../share/game { Game, LawnGame, Stage, denial_warning, denied_before_code }
import ../share/street { Side, side_of }
import ./access
import ./account
import ./moves
import ./pair { Pair }
import ./players { Neighbor }
import ./state { State }

// A game with its two players. `may_rule` is false for those of the host's household. `warn_for`
// has each side that a host is warned about before they give it the point, and `was_denied_before`
// says that it has the reporter of a waiting report.
pub data Match {
  odd: Neighbor,
  even: Neighbor,
  game: Game,
  may_rule: Bool,
  is_own_game: Bool,
  was_denied_before: Bool,
  warn_for: List<Side>,
  odd_note: Text,
  even_note: Text,
}

pub type Verdict = point_to(Side) | throw_out

// Lists every game, oldest first.
export query matches(host: Staff, db: State) -> List<Match> {
  // Each report says whether its loser has denied another from that household, and no other game
  // says so.
  claim if succeeds {
    every it in result {
      it.was_denied_before == match it.game.stage {
        :reported(:odd) => db.household_was_denied(it.odd.id, it.even.id)
        :reported(:even) => db.household_was_denied(it.even.id, it.odd.id)
        else => false
      }
    }
  }

  access.every_game(db, host)
    .map(((pair, game)) => {
      warn_for = sides_to_warn_for(db, host, pair, game.stage)
      Match {
        odd: players.neighbor(db, pair.odd),
        even: players.neighbor(db, pair.even),
        game,
        may_rule: access.may_rule(db, host.id, pair),
        is_own_game: access.is_own_game(host.id, pair),
        was_denied_before: game.stage is :reported(by) and warn_for.has(by),
        warn_for,
        odd_note: access.note_for_host(db, host, pair, :odd),
        even_note: access.note_for_host(db, host, pair, :even),
      }
    })
    .sorted_by(listed => listed.game.changed_at)
}

fn sides_to_warn_for(db: State, host: Staff, pair: Pair, stage: Stage) -> List<Side> {
  Side.all.filter(side => needs_warning(db, host, pair, stage, side))
}

// Whether a host is told of an earlier denial before they give `winner` the point. `stage` is none
// if the two have no game yet. Settling a dispute or correcting a result needs no warning.
fn needs_warning(db: State, host: Staff, pair: Pair, stage: Stage?, winner: Side) -> Bool {
  stage is none | some(:challenged(_)) | some(:reported(_))
    and access.was_denied_before(db, host, pair, winner)
}

// The page puts this refusal to the host as a question, and calls again with `is_warned`. It can't
// just go by its own screen, which may have been drawn before the denial.
fn check_warned(db: State, host: Staff, pair: Pair, stage: Stage?, winner: Side, is_warned: Bool) {
  if not is_warned and needs_warning(db, host, pair, stage, winner) {
    denier = account.name_of(db, pair.player(winner.other()))
    fail calls.invalid(denial_warning(denier)).with_code(denied_before_code)
  }
}

// allow(mass-assignment): `seen` is only compared with the saved game.
export mutation rule(
  host: Staff,
  edit db: State,
  edit tx: Tx,
  odd_id: Text,
  even_id: Text,
  seen: Seen<Game>,
  verdict: Verdict,
  is_warned: Bool = false,
) {
  // This spells out the stages again, so that it checks `needs_warning`.
  spec skips_warning = not is_warned
    and seen.value.stage is :challenged(_) | :reported(_)
    and match verdict {
      :point_to(:odd) => old db.household_was_denied(odd_id, even_id)
      :point_to(:even) => old db.household_was_denied(even_id, odd_id)
      :throw_out => false
    }

  claim if skips_warning { fails }

  // A host whose household isn't playing can always settle the game that they've been shown.
  spec saved_as = Pair { odd: odd_id, even: even_id }
  claim if old db.games.row(saved_as) == seen.value
      and not seen.value.is_challenge()
      and not skips_warning
      and not old db.acts_for(tx.user_id, odd_id)
      and not old db.acts_for(tx.user_id, even_id) {
    succeeds
  }

  claim if succeeds { old db.games.row(saved_as) == seen.value }
  claim if succeeds {
    match verdict {
      :point_to(side) => db.games.row(saved_as)?.stage == :won(side, :host)
      :throw_out => db.games.row(saved_as) is none
    }
  }

  pair = Pair { odd: odd_id, even: even_id }
  game = access.game_to_rule(db, host, tx, pair)
    else fail calls.invalid("That game has been called off.")
  seen.check_unchanged(game, message: "That game has changed since you saw it. Have another look.")
  match verdict {
    :point_to(side) => {
      access.check_in_time(db, game)
      check_warned(db, host, pair, game.stage, side, is_warned)
      db.set_game(pair, moves.award(game, side, :host, tx.now))
    }
    :throw_out => db.set_game(pair, none)
  }
}

// A game as it stood when a host was asked whether to confirm it.
pub data Report { odd_id: Text, even_id: Text, game: Game }

// Gives each of these waiting reports to its reporter, and returns how many it gave. It passes over
// any that has changed, or that `rule` would refuse, so that one of those doesn't hold up the rest.
// allow(mass-assignment): each game in `asked` is only compared with the saved one.
export mutation confirm_all(host: Staff, edit db: State, edit tx: Tx, asked: List<Report>) -> Size {
  claim succeeds
  claim every pair: Pair {
    db.games.row(pair) == once_confirmed(old db, tx.user_id, tx.now, asked, pair)
  }

  // No side gains more than the question said, or loses a point, and the count is of the points.
  claim every side: Side {
    0 <= points(db, side) - points(old db, side) <= wins_in(asked, side)
  }

  claim if succeeds { result == total_points(db) - total_points(old db) }

  var confirmed: Size = 0
  spec was = db
  for done, report in asked {
    invariant identical(db.players, was.players)
    invariant every reporter: Text {
      every denier: Text {
        db.household_was_denied(reporter, denier) == was.household_was_denied(reporter, denier)
      }
    }

    invariant every pair: Pair {
      db.games.row(pair) == once_confirmed(was, tx.user_id, tx.now, asked[..done], pair)
    }

    invariant 0 <= points(db, :odd) - points(was, :odd) <= wins_in(asked[..done], :odd)
    invariant 0 <= points(db, :even) - points(was, :even) <= wins_in(asked[..done], :even)
    invariant confirmed == total_points(db) - total_points(was)

    pair = Pair { odd: report.odd_id, even: report.even_id }
    if not access.may_rule(db, tx.user_id, pair) { continue }
    game = access.game_to_rule(db, host, tx, pair) else continue
    :reported(by) = game.stage else continue
    if game != report.game or access.was_denied_before(db, host, pair, by) { continue }
    db.set_game(pair, moves.award(game, by, :host, tx.now))
    confirmed += 1
  }

  confirmed
}

// What a pair's game should be once a host has confirmed all of `asked`.
spec fn once_confirmed(
  db: State,
  host_id: Text,
  now: Moment,
  asked: [Report],
  pair: Pair,
) -> Game? {
  game = db.games.row(pair) else return none
  :reported(by) = game.stage else return game
  is_left_out = not asked.has(Report { odd_id: pair.odd, even_id: pair.even, game })
    or db.acts_for(host_id, pair.odd)
    or db.acts_for(host_id, pair.even)
    or db.household_was_denied(pair.player(by), pair.player(by.other()))
  if is_left_out { return game }
  Game { lawn_game: game.lawn_game, stage: :won(by, :host), changed_at: now }
}

spec fn wins_in(asked: [Report], side: Side) -> Int {
  asked.count(report => report.game.stage == :reported(side))
}

spec fn points(db: State, side: Side) -> Int {
  db.games.sum(game => if game.stage is :won(by, _) and by == side { 1 } else { 0 })
}

spec fn total_points(db: State) -> Int { points(db, :odd) + points(db, :even) }

// For two people who tell the host their result, and don't use their phones.
export mutation record(
  host: Staff,
  edit db: State,
  edit tx: Tx,
  winner_id: Text,
  loser_id: Text,
  lawn_game: LawnGame,
  is_warned: Bool = false,
) {
  // A first game is always taken from a host whose household isn't in it. A rematch never is.
  claim succeeds
    == (old db.are_opposite(winner_id, loser_id)
      and (old db.game_between(winner_id, loser_id))?.stage is none | some(:challenged(_))
      and not old db.is_over
      and (is_warned or not old db.household_was_denied(winner_id, loser_id))
      and not old db.acts_for(tx.user_id, winner_id)
      and not old db.acts_for(tx.user_id, loser_id))
  claim if succeeds { db.winner_between(winner_id, loser_id) == winner_id }

  side = side_of(access.existing_player(db, winner_id).house)
  if side_of(access.existing_player(db, loser_id).house) == side {
    fail calls.invalid("Those two are on the same side. Only games across the street count.")
  }

  pair = Pair(side, winner_id, loser_id)
  current = access.game_to_rule(db, host, tx, pair)
  access.check_in_time(db, current)
  if current is some(first) and not first.is_challenge() {
    fail calls.invalid(
      "Those two already have a game, and only the first counts. It's under All games."
    )
  }

  check_warned(db, host, pair, current?.stage, side, is_warned)
  db.set_game(pair, Game { lawn_game, stage: :won(side, :host), changed_at: tx.now })
}
