// The rules about how a saved game may change, which `State.rules` applies to every change. They
// don't use moves.stet, so that a mistake there is caught here.
import ../share/game { Game, LawnGame }
import ../share/street { Side }
import ./pair { Pair }
import ./state { State }

// What someone is to one game. A guardian is the player in their wards' games, and a host is only
// the referee of other households'.
pub type Part = player(Side) | referee | bystander

pub fn part_in(db: State, pair: Pair, user_id: Str, is_host: Bool) -> Part {
  claim (result is :referee)
    == (is_host and not db.acts_for(user_id, pair.odd) and not db.acts_for(user_id, pair.even))
  claim if result is :player(side) { db.acts_for(user_id, pair.player(side)) }

  if db.acts_for(user_id, pair.odd) { return :player(:odd) }
  if db.acts_for(user_id, pair.even) { return :player(:even) }
  if is_host { :referee } else { :bystander }
}

// One game, before and after a change. It's none while the two have no game.
pub data Change { by: Part, before: Game?, after: Game? }

pub fn Change.is_by_player_or_host(self) -> Bool { @by is not :bystander or @after == @before }

pub fn Change.is_confirmed_by_loser_or_host(self) -> Bool {
  if @after == @before { return true }
  match @after?.stage {
    some(:won(winner, :loser)) => @by == :player(winner.other())
    some(:won(_, :host)) => @by is :referee
    else => true
  }
}

pub fn Change.keeps_confirmed_result(self) -> Bool {
  @before?.stage is not some(:won(_, _)) or @after == @before or @by is :referee
}

pub fn Change.speaks_only_for_self(self) -> Bool {
  if @after == @before { return true }
  match @after?.stage {
    some(:challenged(side)) | some(:reported(side)) => @by == :player(side)
    some(:disputed(reporter, _)) => {
      @by == :player(reporter.other())
        and @before?.stage is some(:reported(first)) | some(:disputed(first, _))
        and first == reporter
    }
    some(:won(_, _)) if @adds_game() => @after?.losers_lawn_game is none
    else => true
  }
}

pub fn Change.adds_game(self) -> Bool {
  @after is not none and @after != @before and @before?.stage is none | some(:challenged(_))
}

// A player's report of a win stays until it's decided, until they take it back themselves, or until
// a host throws it out. Not even a host can put another game in its place.
pub fn Change.keeps_first_game(self) -> Bool {
  first = @before else return true
  if first.is_challenge() or @after == @before { return true }
  if @after is some(next) { return carries_on(first, next) }
  match @by {
    :player(side) => claimed_by(first, side.other()) is none
    :referee => true
    :bystander => false
  }
}

// Whether `next` is a later stage of the same game, and not a rematch.
fn carries_on(first: Game, next: Game) -> Bool {
  match next.stage {
    :challenged(_) | :reported(_) => false
    :disputed(_, _) => keeps_claim(first, next, :odd) and keeps_claim(first, next, :even)
    // A host can correct a result, so it has to keep its loser's claim too.
    :won(_, _) => Side.all.all(side => would_win_at(next, side) == would_win_at(first, side))
  }
}

fn would_win_at(game: Game, side: Side) -> LawnGame { claimed_by(game, side) else game.lawn_game }

fn keeps_claim(first: Game, next: Game, side: Side) -> Bool {
  claimed_by(first, side) is none or claimed_by(next, side) == claimed_by(first, side)
}

// What this side says that it won at, if anything. moves.stet works that out with
// `Game.lawn_game_won_by`, so this doesn't.
fn claimed_by(game: Game, side: Side) -> LawnGame? {
  match game.stage {
    :reported(by) | :disputed(by, _) | :won(by, _) if by == side => game.lawn_game
    :disputed(_, :also_won(theirs)) => theirs
    :won(_, _) => game.losers_lawn_game
    else => none
  }
}

// Whether all of the rules above allow the change.
spec fn Change.is_allowed(self) -> Bool {
  @is_by_player_or_host()
    and @is_confirmed_by_loser_or_host()
    and @keeps_confirmed_result()
    and @speaks_only_for_self()
    and @keeps_first_game()
}

// A rule that allows too much is proved just as easily, so this looks at the rules from the side of
// someone who has said "I won at Bocce", first or in reply. Whatever their opponent does, either
// they still say that, or they have the point for it.
pub proof fn opponent_cannot_take_away_a_win(change: Change, side: Side, lawn_game: LawnGame) {
  require change.is_allowed() and change.by == :player(side.other())
  require says_won(change.before, side, lawn_game)
  claim says_won(change.after, side, lawn_game)
}

// Whoever makes the change, a player's claim to one game never becomes a claim to another.
pub proof fn nobody_swaps_their_claim(change: Change, side: Side, first: LawnGame, next: LawnGame) {
  require change.is_allowed()
  require says_won(change.before, side, first) and says_won(change.after, side, next)
  claim next == first
}

// One change can lose a claim that only the next one needs, so this follows a game through two.
// Whoever had the point in between, a player who gets it has it for what they claimed.
pub proof fn a_win_is_at_its_winners_claim(
  first: Change,
  next: Change,
  side: Side,
  claimed: LawnGame,
) {
  require first.is_allowed() and next.is_allowed() and first.after is not none
  require next.before == first.after and says_won(first.before, side, claimed)
  claim if next.after is some(game) and game.winner() == side { game.lawn_game == claimed }
}

pub spec fn says_won(saved: Game?, side: Side, lawn_game: LawnGame) -> Bool {
  game = saved else return false
  match game.stage {
    :challenged(_) => false
    :reported(by) | :disputed(by, :not_played) | :won(by, _) =>
      by == side and game.lawn_game == lawn_game
    :disputed(by, :also_won(theirs)) => if by == side {
      game.lawn_game == lawn_game
    } else {
      theirs == lawn_game
    }
  }
}
