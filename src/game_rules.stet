// The rules about how a saved game may change, which `State.rules` applies to every change. They
// don't use moves.stet, so that a mistake there is caught here.
import ../share/game { Game }
import ../share/street { Side }
import ./pair { Pair }

// What someone is to one game. A host is only the referee of games that they aren't playing in.
pub type Part = player(Side) | referee | bystander

pub fn part_in(pair: Pair, user_id: Str, is_host: Bool) -> Part {
  claim (result is :referee) == (is_host and user_id != pair.odd and user_id != pair.even)
  claim if result is :player(side) { pair.player(side) == user_id }

  if pair.side_of(user_id) is some(side) { return :player(side) }
  if is_host { :referee } else { :bystander }
}

// One game, before and after a change. It's none while the two have no game.
pub data Change { by: Part, before: Game?, after: Game? }

pub fn Change.is_by_player_or_host(self) -> Bool { @by is not :bystander or @after == @before }

pub fn Change.is_confirmed_by_loser_or_host(self) -> Bool {
  if @after == @before { return true }
  match @after?.stage {
    some(:won(winner, :loser)) => @by == :player(winner.other())
    some(:won(_, :host)) => @by is :referee
    else => true
  }
}

pub fn Change.keeps_confirmed_result(self) -> Bool {
  @before?.stage is not some(:won(_, _)) or @after == @before or @by is :referee
}

pub fn Change.speaks_only_for_self(self) -> Bool {
  if @after == @before { return true }
  match @after?.stage {
    some(:challenged(side)) | some(:reported(side)) => @by == :player(side)
    some(:disputed(reporter, _)) => {
      @by == :player(reporter.other()) and @before is some(first) and claims_win(first, reporter)
    }
    else => true
  }
}

pub fn Change.adds_game(self) -> Bool {
  @after is not none and @after != @before and @before?.stage is none | some(:challenged(_))
}

// A player's report of a win stays until it's decided, or until they take it back themselves.
pub fn Change.keeps_first_game(self) -> Bool {
  first = @before else return true
  if first.is_challenge() or @after == @before or @by is :referee { return true }
  if @after is some(next) { return carries_on(first, next) }
  (@by == :player(:odd) and not claims_win(first, :even))
    or (@by == :player(:even) and not claims_win(first, :odd))
}

// Whether `next` is a later stage of the same game, and not a rematch.
fn carries_on(first: Game, next: Game) -> Bool {
  match next.stage {
    :challenged(_) | :reported(_) => false
    :disputed(_, _) => next.lawn_game == first.lawn_game and keeps_claims(first, next)
    :won(winner, _) => next.lawn_game == first.lawn_game_won_by(winner)
  }
}

fn keeps_claims(first: Game, next: Game) -> Bool {
  (claims_win(next, :odd) or not claims_win(first, :odd))
    and (claims_win(next, :even) or not claims_win(first, :even))
}

fn claims_win(game: Game, side: Side) -> Bool {
  match game.stage {
    :challenged(_) => false
    :disputed(_, :also_won(_)) => true
    :reported(by) | :disputed(by, :not_played) | :won(by, _) => by == side
  }
}
