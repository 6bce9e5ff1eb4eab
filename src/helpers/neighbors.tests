// Puts people on a scene's roster, and changes their details.
import calls { Edit, ExportCall }
import server/scenarios { TestClient }
import ../../share/street { HouseNumber }
import ../account { UserName }
import ../household
import ../players { Details, LookFor }
import ../roster { Care }
import ./accounts { joined, signed_in }

// Someone in a scene who has joined a side. A ward has their guardian's client, and a `ward_id`.
pub data Resident { id: Text, client: TestClient, ward_id: Text? = none }

pub fn resident(name: Str, house: HouseNumber) -> Resident { move_in(joined(name), house) }

pub fn move_in(client: TestClient, house: HouseNumber) -> Resident {
  name = UserName.of(client.send(Server.players.me()).name) else panic("an account has a name")
  client.send(Server.players.join(Details { name, house, look_for: "" }))
  player = client.send(Server.players.me()).player else panic("they've just joined")
  Resident { id: player.id, client }
}

// Signs in someone who is already on the roster.
pub fn returning(name: Str) -> Resident {
  client = signed_in(name)
  player = client.send(Server.players.me()).player else panic("they're on the roster")
  Resident { id: player.id, client }
}

pub fn four_neighbors() -> (Resident, Resident, Resident, Resident) {
  (resident("Ann", 1), resident("Bo", 2), resident("Cy", 3), resident("Di", 4))
}

// Ann is at 1 and looks after Kit, and Bo is at 2 and looks after Max. Cy is at 3, and Di at 4.
pub data Families {
  admin: TestClient,
  ann: Resident,
  bo: Resident,
  cy: Resident,
  di: Resident,
  kit: Resident,
  max: Resident,
}

pub fn families() -> Families {
  (ann, bo, cy, di) = four_neighbors()
  (kit, max) = (add_ward(ann, "Kit"), add_ward(bo, "Max"))
  Families { admin: signed_in("admin"), ann, bo, cy, di, kit, max }
}

pub fn add_ward(guardian: Resident, name: UserName) -> Resident {
  guardian.client.send(Server.household.add(name, ""))
  id = player_id_of(guardian.client, name)
  Resident { id, client: guardian.client, ward_id: id }
}

// Returns her id.
pub fn add_gran(host: TestClient) -> Text {
  host.send(Server.roster.add(Details { name: "Gran", house: 1, look_for: "" }))
  player_id_of(host, "Gran")
}

pub fn handing_on(id: Text, from: Text?, to: Text?) -> ExportCall<Care> {
  Server.roster.set_guardian(id, Edit.of(Care { guardian_id: from }, Care { guardian_id: to }))
}

pub fn player_id_of(client: TestClient, name: Str) -> Text {
  everyone = client.send(Server.players.roster())
  copy (everyone.first_where(it => it.name == name) else panic("they aren't listed")).id
}

// Each player's name and house, in the roster's order, as in "Ann 1, Bo 2".
pub fn roster_of(client: TestClient) -> Text {
  client.send(Server.players.roster()).map(player => "{player.name} {player.house}").join(", ")
}

// Changes the details that are given. It's done from the player's own phone, unless `editor` says
// whose.
pub fn edit_details(
  player: Resident,
  name: UserName? = none,
  house: HouseNumber? = none,
  look_for: LookFor? = none,
  editor: TestClient? = none,
) {
  client = editor else player.client
  _ = client.send(editing_details(Resident { ..player, client }, name, house, look_for))
}

// Returns the call for that, from a form that was opened just now.
pub fn editing_details(
  player: Resident,
  name: UserName? = none,
  house: HouseNumber? = none,
  look_for: LookFor? = none,
) -> ExportCall<Details> {
  saved = player.client.send(Server.players.details(player.id))
  edited = Details {
    name: name else saved.name,
    house: house else saved.house,
    look_for: look_for else saved.look_for,
  }

  Server.players.update(player.id, Edit.of(saved, edited))
}
