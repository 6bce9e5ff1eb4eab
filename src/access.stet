// Who may see and do what. Queries and mutations get their rows from these functions, and don't
// test the user themselves.
import server/backend { User }
import ./roles { Role }
import ./state { Player, State }

pub fn is_host(user: User) -> Bool { user.role >= Role.host.rank() }

// Everyone who's signed in may see who is playing.
pub fn player(db: State, _user: User, id: Str) -> Player? { db.players.get(id) }
