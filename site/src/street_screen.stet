// The whole street, house by house, for finding the neighbor whom you've just played.
import text_search
import ../../share/street { HouseNumber, Side }
import ../../src/afternoon
import ../../src/games { Opponent }
import ../../src/household
import ../../src/players { Neighbor }
import ./join_side { JoinFirst }
import ./layout { Shell }
import ./neighbor_tag { HousePlate, WithGuardian }
import ./playing_as { PlayingAs, as_ward, link_for }
import ./voice { Voice }

view StreetScreen(edit ward: Text?, edit search: Text = "") at "/street" in Shell {
  live me = await Server.players.me()
  live roster = await Server.players.roster()
  live mine = await Server.afternoon.mine(@ward)
  live members = await Server.household.members()
  live found = @roster.filter(neighbor => is_match(neighbor, @search.trim()))

  <title>"The street"</title>
  if not @me.may_see_roster {
    <h1>"The street"</h1>
    <JoinFirst/>
    return
  }
  <header>
    <hgroup>
      <h1>"The street"</h1>
      <p>"Pick someone from across the street, to challenge them or report your game."</p>
    </hgroup>
    <input
      type="search"
      aria-label="Search"
      placeholder="Name or house number"
      value={edit @search}
    />
  </header>
  <PlayingAs members={@members} ward={as_ward(@mine.player)} on.switch={@ward = value}>
    if @found.is_empty() {
      <p class="empty">
        if @roster.is_empty() {
          "Nobody has joined yet."
        } else {
          "Nobody on the street matches that."
        }
      </p>
    } else {
      <div class="street">
        <Sidewalk side={:odd} neighbors={@found} opponents={@mine.opponents}/>
        <div class="road"></div>
        <Sidewalk side={:even} neighbors={@found} opponents={@mine.opponents}/>
      </div>
    }
  </PlayingAs>
}

fn is_match(neighbor: Neighbor, search: Str) -> Bool {
  text_search.contains(neighbor.name, search) or "{neighbor.house}".starts_with(search)
}

view Sidewalk(side: Side, neighbors: List<Neighbor>, opponents: List<Opponent>) {
  live on_side = neighbors.filter(neighbor => neighbor.side == side)

  <div class="sidewalk {side.name}">
    <h2>{side.team} <small>" {@on_side.size.with_noun("player", "players")}"</small></h2>
    for house in houses_of(@on_side) {
      <div class="house">
        <HousePlate house={house}/>
        <ul>
          for neighbor in @on_side if neighbor.house == house {
            <li>
              if opponents.first_where(it => it.neighbor.id == neighbor.id) is some(opponent) {
                <OpponentLink opponent={opponent}/>
              } else {
                <span class="person">
                  <span>{neighbor.name} <WithGuardian name={neighbor.guardian?.name}/></span>
                </span>
              }
            </li>
          }
        </ul>
      </div>
    }
  </div>
}

// The roster comes in the order of its houses.
fn houses_of(neighbors: [Neighbor]) -> List<HouseNumber> {
  var houses = List<HouseNumber>()
  for neighbor in neighbors {
    if houses.last() != neighbor.house { houses.push(neighbor.house) }
  }

  houses
}

view OpponentLink(opponent: Opponent) {
  live (label, tone) = standing(opponent)
  live with_whom = opponent.neighbor.guardian.map(it => ", with {it.name}") else ""

  <a
    class="person"
    href={link_for(opponent.ward?.id, "/street/{opponent.neighbor.id}")}
    aria-label="{opponent.neighbor.name}{@with_whom}: {@label}"
  >
    <span>
      <strong>{opponent.neighbor.name}</strong>
      <WithGuardian name={opponent.neighbor.guardian?.name}/>
    </span>
    <span class="badge {@tone}">{@label}</span>
  </a>
}

// Returns a badge's words and its class.
fn standing(opponent: Opponent) -> (Text, Literal) {
  who = Voice(opponent.ward).subject
  their_side = opponent.neighbor.side
  match opponent.game?.stage {
    none if opponent.neighbor.is_on_break => ("On a break", "")
    none => ("Not met yet", "unmet")
    some(:challenged(_)) => ("Game on", "warning")
    some(:reported(by)) if by == their_side => ("Please confirm", "warning")
    some(:reported(_)) => ("Unconfirmed", "warning")
    some(:disputed(_, _)) => ("Disputed", "danger")
    some(:won(by, _)) if by == their_side => ("{who} lost", "")
    some(:won(_, _)) => ("{who} won", "success")
  }
}
