// Whom a player should play next. Those with the fewest games come first, so that nobody is left
// standing by the fence.
import ../share/street { HouseNumber, side_of }

const max_suggestions = 3

// `has_met` says whether they already have a game or a challenge with the player who is asking.
pub data Candidate { id: Text, house: HouseNumber, game_count: Size, has_met: Bool }

pub fn choose(my_house: HouseNumber, roster: [Candidate]) -> List<Candidate> {
  claim every pick in result {
    roster.has(pick) and (pick.house + my_house) % 2 == 1 and not pick.has_met
  }

  // The list is only short if there's nobody else to meet.
  claim result.size == min(3, roster.count(candidate => is_fresh_opponent(my_house, candidate)))

  // Nobody is suggested twice.
  claim every id: Text {
    result.count(it => it.id == id) <= roster.count(it => it.id == id)
  }

  // Nobody is passed over for someone who has had more games.
  claim every pick in result {
    every other in roster {
      if is_fresh_opponent(my_house, other) and other.game_count < pick.game_count {
        result.has(other)
      }
    }
  }

  var picks = roster.filter(candidate => is_fresh_opponent(my_house, candidate))
  picks.sort_by(pick => (pick.game_count, (pick.house - my_house).abs()))
  picks.truncate(max_suggestions)
  picks
}

fn is_fresh_opponent(my_house: HouseNumber, candidate: Candidate) -> Bool {
  claim result == ((candidate.house + my_house) % 2 == 1 and not candidate.has_met)

  side_of(candidate.house) != side_of(my_house) and not candidate.has_met
}
