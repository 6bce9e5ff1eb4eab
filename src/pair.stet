// Two neighbors from opposite sides of the street. A game is saved under its Pair, which is the
// same whichever of them reports it, so there's no room for a second.
import ../share/street { Side }

pub data Pair { odd: Text, even: Text }  // the players' ids

pub Pair is Ordered

// The Pair for a player on `side` and their opponent.
pub fn Pair.new(side: Side, player_id: Str, opponent_id: Str) -> Pair {
  claim result.player(side) == player_id and result.player(side.other()) == opponent_id

  match side {
    :odd => Pair { odd: player_id, even: opponent_id }
    :even => Pair { odd: opponent_id, even: player_id }
  }
}

pub fn Pair.player(self, side: Side) -> Str {
  if side is :odd { @odd } else { @even }
}
