// How a household grows, moves and shrinks.
import server/scenarios
import ./afternoon
import ./games
import ./helpers/accounts { joined }
import ./helpers/neighbors {
  Families, add_ward, edit_details, editing_details, families, roster_of,
}
import ./helpers/playing { beat, report_game, stage_between }
import ./helpers/races { race, statuses }
import ./main { play }
import ./people
import ./players
import ./roster

with scenarios

const at_first = "Ann 1, Kit 1, Bo 2, Max 2, Cy 3, Di 4"

test "a player adds up to eight others, under names that are free at their house" {
  play(() => {
    Families { admin, ann, kit, .. } = families()
    expect add_ward(ann, " kit ") fails e
      and e.message.starts_with("There's already a Kit at number 1.")
    expect joined("Eve").send(Server.household.add("Lu", "")) fails e
      and e.message.contains("Join a side first")
    expect roster_of(admin) == at_first

    for i in 0..7 { _ = add_ward(ann, "Child {i}") }
    expect add_ward(ann, "Lu") fails e
      and e.message == "One player can look after eight others at most."
    expect add_ward(ann, "Kit") fails e and e.message.starts_with("There's already a Kit")
    ann.client.send(Server.household.remove(kit.id))
    _ = add_ward(ann, "Lu")
  })
}

test "a household moves together or not at all" {
  is_by_host = each(false, true)
  play(() => {
    Families { admin, ann, bo, di, kit, .. } = families()
    mover = if is_by_host { admin } else { ann.client }
    edit_details(ann, house: 6, editor: mover)
    expect roster_of(admin) == "Bo 2, Max 2, Cy 3, Di 4, Ann 6, Kit 6"
    edit_details(ann, house: 1, editor: mover)
    expect edit_details(kit, house: 5, editor: mover) fails e
      and e.message == "Kit lives with Ann, and can't be moved alone."

    ann.client.send(Server.games.challenge(di.id, "Kubb", kit.id))
    expect edit_details(ann, house: 6, editor: mover) fails e
      and e.message.ends_with("or a challenge. Kit has one.")
    admin.send(Server.roster.add(Details { name: "Kit", house: 7, look_for: "" }))
    expect edit_details(ann, house: 7, editor: mover) fails e
      and e.message.starts_with("There's already a Kit at number 7.")
    expect edit_details(ann, name: "KIT", house: 9, editor: mover) fails e
      and e.message.contains("Kit's name")
    expect roster_of(admin) == "{at_first}, Kit 7"

    edit_details(ann, house: 5, editor: mover)
    expect roster_of(admin) == "Bo 2, Max 2, Cy 3, Di 4, Ann 5, Kit 5, Kit 7"
    expect stage_between(kit, di) == :challenged(:odd)
    beat(ann, bo)
    expect edit_details(ann, house: 6, editor: mover) fails e
      and e.message.ends_with("Ann has one.")
  })
}

test "someone who is added just as their household moves ends up at its house" {
  play(() => {
    Families { admin, ann, .. } = families()
    moving = admin.new_call(editing_details(ann, house: 6))
    adding = ann.client.new_call(Server.household.add("Lu", ""))
    race([moving, adding], replies => {
      expect statuses(replies) == [200, 200]
      expect roster_of(admin) == "Bo 2, Max 2, Cy 3, Di 4, Ann 6, Kit 6, Lu 6"
    })
  })
}

test "a guardian removes a ward who has no game, and can't be removed before their wards" {
  play(() => {
    Families { admin, ann, bo, di, kit, max, .. } = families()
    expect admin.send(Server.roster.remove(ann.id)) fails e and e.message.contains("look after")
    report_game(di, kit, :won, at: "Darts")
    expect ann.client.send(Server.household.remove(kit.id)) fails e
      and e.message == "Kit has a game or a challenge, so can't be removed."
    for id in [copy max.id, copy ann.id, "nobody"] {
      expect ann.client.send(Server.household.remove(id)) fails e and e.kind is :forbidden
    }

    expect roster_of(admin) == at_first
    bo.client.send(Server.household.remove(max.id))
    admin.send(Server.roster.remove(bo.id))
    expect roster_of(admin) == "Ann 1, Kit 1, Cy 3, Di 4"
  })
}

test "disabling an account puts its whole household on a break" {
  play(() => {
    Families { admin, ann, bo, .. } = families()
    admin.send(Server.people.set_disabled(ann.id, true))
    resting = admin.send(Server.players.roster()).filter(it => it.is_on_break)
    expect resting.map(it => it.name) == ["Ann", "Kit"]
    expect bo.client.send(Server.afternoon.mine()).suggestions.map(it => it.neighbor.name) == ["Cy"]
  })
}
