// How a household grows, moves and shrinks.
import calls { Edit }
import tasks
import server/scenarios { TestClient }
import ../share/street { HouseNumber }
import ./afternoon
import ./games
import ./helpers/accounts { joined }
import ./helpers/neighbors { Families, add_ward, families }
import ./helpers/playing { beat, stage_between }
import ./main { play }
import ./people
import ./players
import ./roster

with scenarios

fn houses(client: TestClient) -> Text {
  client.send(Server.players.roster()).map(it => "{it.name} {it.house}").join(", ")
}

const at_first = "Ann 1, Kit 1, Bo 2, Max 2, Cy 3, Di 4"

fn move(client: TestClient, id: Text, house: HouseNumber, new_name: UserName? = none) {
  saved = client.send(Server.players.details(id))
  edited = Details { ..saved, house, name: new_name else saved.name }
  _ = client.send(Server.players.update(id, Edit.of(saved, edited)))
}

test "a player adds up to eight others, under names that are free at their house" {
  play(() => {
    Families { admin, ann, kit, .. } = families()
    expect add_ward(ann, " kit ") fails e
      and e.message.starts_with("There's already a Kit at number 1.")
    expect joined("Eve").send(Server.household.add("Lu", "")) fails e
      and e.message.contains("Join a side first")
    expect houses(admin) == at_first

    for i in 0..7 { _ = add_ward(ann, "Child {i}") }
    expect add_ward(ann, "Lu") fails e
      and e.message == "One player can look after eight others at most."
    ann.client.send(Server.household.remove(kit.id))
    _ = add_ward(ann, "Lu")
  })
}

test "a household moves together or not at all" {
  is_by_host = each(false, true)
  play(() => {
    Families { admin, ann, bo, di, kit, .. } = families()
    mover = if is_by_host { admin } else { ann.client }
    move(mover, ann.id, 6)
    expect houses(admin) == "Bo 2, Max 2, Cy 3, Di 4, Ann 6, Kit 6"
    move(mover, ann.id, 1)
    expect move(mover, kit.id, 5) fails e
      and e.message == "Kit lives with Ann, and can't be moved alone."

    ann.client.send(Server.games.challenge(di.id, "Kubb", kit.id))
    expect move(mover, ann.id, 6) fails e and e.message.ends_with("or a challenge. Kit has one.")
    admin.send(Server.roster.add(Details { name: "Kit", house: 7, look_for: "" }))
    expect move(mover, ann.id, 7) fails e
      and e.message.starts_with("There's already a Kit at number 7.")
    expect move(mover, ann.id, 9, new_name: "KIT") fails e and e.message.contains("Kit's name")
    expect houses(admin) == "{at_first}, Kit 7"

    move(mover, ann.id, 5)
    expect houses(admin) == "Bo 2, Max 2, Cy 3, Di 4, Ann 5, Kit 5, Kit 7"
    expect stage_between(kit, di) == :challenged(:odd)
    beat(ann, bo)
    expect move(mover, ann.id, 6) fails e and e.message.ends_with("Ann has one.")
  })
}

test "someone who is added just as their household moves ends up at its house" {
  play(() => {
    Families { admin, ann, .. } = families()
    saved = Details { name: "Ann", house: 1, look_for: "" }
    moving = Server.players.update(ann.id, Edit.of(saved, Details { ..saved, house: 6 }))
    simulate(only: [], () => {
      replies = tasks.map_index(2, i => {
        if i == 0 {
          admin.post_call(moving)
        } else {
          ann.client.post_call(Server.household.add("Lu", ""))
        }
      })

      expect replies.map(reply => reply.status()) == [200, 200]
      expect houses(admin) == "Bo 2, Max 2, Cy 3, Di 4, Ann 6, Kit 6, Lu 6"
    })
  })
}

test "a guardian removes a ward who has no game, and can't be removed before their wards" {
  play(() => {
    Families { admin, ann, bo, di, kit, max, .. } = families()
    expect admin.send(Server.roster.remove(ann.id)) fails e and e.message.contains("look after")
    di.client.send(Server.games.report(kit.id, "Darts", :won))
    expect ann.client.send(Server.household.remove(kit.id)) fails e
      and e.message == "Kit has a game or a challenge, so can't be removed."
    for id in [copy max.id, copy ann.id, "nobody"] {
      expect ann.client.send(Server.household.remove(id)) fails e and e.kind is :forbidden
    }

    expect houses(admin) == at_first
    bo.client.send(Server.household.remove(max.id))
    admin.send(Server.roster.remove(bo.id))
    expect houses(admin) == "Ann 1, Kit 1, Cy 3, Di 4"
  })
}

test "disabling an account puts its whole household on a break" {
  play(() => {
    Families { admin, ann, bo, .. } = families()
    admin.send(Server.people.set_disabled(ann.id, true))
    resting = admin.send(Server.players.roster()).filter(it => it.is_on_break)
    expect resting.map(it => it.name) == ["Ann", "Kit"]
    expect bo.client.send(Server.afternoon.mine()).suggestions.map(it => it.neighbor.name) == ["Cy"]
  })
}
