// A player leaves the roster, and someone comes to have their name and house.
import test_tabs { css }
import server/scenarios { anonymous, kill, start }
import ./helpers/accounts { signed_in }
import ./helpers/neighbors {
  Families, Resident, add_ward, edit_details, families, handing_on, move_in, player_id_of, resident,
}
import ./helpers/playing { answer_game, deny_and_take_back, report_game, score }
import ./helpers/races { race, statuses }
import ./helpers/screens { denied_before, evens_corners, unanswered }
import ./household
import ./main { play }
import ./players { Details }
import ./referee
import ./roster
import ./scores

with scenarios, test_tabs

fn remove(ward: Resident) { ward.client.send(Server.household.remove(ward.id)) }

test "a denied player who is added again by a housemate brings the denial to that household" {
  play(() => {
    Families { admin, bo, cy, di, kit, .. } = families()
    deny_and_take_back(kit, bo)
    remove(kit)
    kill()
    start([])

    al = resident("Al", 1)
    new_kit = add_ward(al, "kit")
    report_game(new_kit, bo, :won)
    desk = admin.open_tab("/host")
    expect desk.texts(css(".even .says")) == [denied_before] and not desk.is_visible("Confirm all")

    report_game(al, bo, :won)
    report_game(new_kit, di, :won)
    report_game(add_ward(cy, "Kit"), bo, :won)
    expect evens_corners() == [denied_before, denied_before, unanswered, unanswered]

    his = al.client.open_tab("/")
    for address in ["/?ward={new_kit.id}", "/street/{bo.id}?ward={new_kit.id}", "/scores"] {
      his.visit(address)
    }

    expect not his.received_text().contains("denied")
      and not his.received_text().contains("not_played")
  })
}

type Way = joining | added_by_host | renamed | moved | moved_with_guardian

// Has someone come to be Kit at number 1.
fn Way.bring_kit(self) -> Resident {
  match self {
    :joining => resident("Kit", 1)
    :added_by_host => {
      (admin, al) = (signed_in("admin"), resident("Al", 1))
      admin.send(Server.roster.add(Details { name: " KIT ", house: 1, look_for: "" }))
      id = player_id_of(admin, " KIT ")
      _ = admin.send(handing_on(id, none, al.id))
      Resident { id, client: al.client, ward_id: id }
    }
    :renamed => {
      kat = add_ward(resident("Al", 1), "Kat")
      edit_details(kat, name: "Kit", house: 1)
      kat
    }
    :moved => {
      kit = resident("Kit", 6)
      edit_details(kit, name: "Kit", house: 1)
      kit
    }
    :moved_with_guardian => {
      al = resident("Al", 6)
      kit = add_ward(al, "Kit")
      edit_details(al, name: "Al", house: 1)
      kit
    }
  }
}

test "however someone comes to be Kit at 1, they carry the denials against him and his own" {
  way = each(Way.all)
  play(() => {
    Families { admin, bo, di, kit, max, .. } = families()
    deny_and_take_back(kit, bo)
    deny_and_take_back(di, kit)
    remove(kit)

    new_kit = way.bring_kit()
    report_game(new_kit, bo, :won)
    report_game(di, new_kit, :won)
    report_game(new_kit, max, :won)
    expect admin.send(Server.referee.matches()).map(it => it.was_denied_before)
      == [true, true, false]
  })
}

test "a player who made a denial still has when they're added again, and Confirm all heeds it" {
  play(() => {
    Families { admin, ann, bo, cy, kit, max, .. } = families()
    deny_and_take_back(ann, max)
    remove(max)
    new_max = add_ward(bo, "Max")
    for winner in [copy ann, kit, cy] { report_game(winner, new_max, :won) }
    report_game(ann, bo, :won)
    expect evens_corners() == [denied_before, denied_before, unanswered, unanswered]

    desk = admin.open_tab("/host")
    desk.click("Confirm all")
    expect desk.is_visible("Confirm 2 waiting reports?")
    desk.click("Yes, confirm")
    expect score() == (2, 0) and anonymous().send(Server.scores.board()).unsettled == 2
  })
}

test "a denial lasts when both players leave and come back, in any order" {
  (does_kit_go_first, is_kit_back_first) = (each(true, false), each(true, false))
  play(() => {
    Families { kit, max, .. } = families()
    deny_and_take_back(kit, max)
    for ward in if does_kit_go_first { [kit, max] } else { [max, kit] } { remove(ward) }
    var back = List<Resident>()
    for is_kit in [is_kit_back_first, not is_kit_back_first] {
      if is_kit { back.insert(0, resident("Kit", 1)) } else { back.push(resident("Max", 2)) }
    }

    report_game(back[0], back[1], :won)
    expect evens_corners() == [denied_before]
  })
}

test "a denial isn't used up by the first player to take the name" {
  play(() => {
    Families { bo, kit, .. } = families()
    deny_and_take_back(kit, bo)
    remove(kit)
    first = resident("Kit", 1)
    edit_details(first, name: "Kat", house: 3)
    for winner in [first, add_ward(resident("Al", 1), "Kit")] { report_game(winner, bo, :won) }
    expect evens_corners() == [denied_before, denied_before]
  })
}

test "someone who takes a removed player's name doesn't get the denials that came afterward" {
  play(() => {
    Families { admin, bo, cy, di, .. } = families()
    deny_and_take_back(cy, bo)
    admin.send(Server.roster.remove(cy.id))
    cy.client.send(Server.players.join(Details { name: "Cy", house: 5, look_for: "" }))
    deny_and_take_back(cy, di)
    other_cy = add_ward(resident("Al", 3), "CY")
    for loser in [bo, di] { report_game(other_cy, loser, :won) }
    expect evens_corners() == [denied_before, unanswered]
  })
}

test "one player can come to carry both ends of a denial, and leave and come back with them" {
  play(() => {
    Families { admin, ann, bo, cy, di, kit, max } = families()
    deny_and_take_back(kit, max)
    for ward in [kit, max] { remove(ward) }
    eve = resident("Kit", 1)
    edit_details(eve, name: "Max", house: 2)
    edit_details(eve, name: "Eve", house: 5)
    admin.send(Server.roster.remove(eve.id))
    _ = move_in(eve.client, 5)

    new_max = add_ward(bo, "Max")
    report_game(eve, new_max, :won)
    report_game(eve, di, :won)
    report_game(cy, new_max, :won)
    expect evens_corners() == [denied_before, unanswered, unanswered]

    for loser in [new_max, di] { answer_game(eve, loser, :withdraw) }
    edit_details(eve, house: 6)
    for winner in [ann, cy] { report_game(winner, eve, :won) }
    expect evens_corners() == [unanswered, denied_before, unanswered]
  })
}

test "a ward who carries both ends of a denial leaves it with their household" {
  play(() => {
    Families { ann, bo, kit, max, .. } = families()
    deny_and_take_back(kit, max)
    for ward in [kit, max] { remove(ward) }
    al = resident("Al", 1)
    ward = add_ward(al, "Kit")
    edit_details(al, house: 2)
    edit_details(ward, name: "Max")
    edit_details(ward, name: "Eve")
    remove(ward)

    edit_details(al, house: 1)
    eve = add_ward(bo, "Eve")
    for winner in [al, ann, resident("Ed", 5)] { report_game(winner, eve, :won) }
    expect evens_corners() == [denied_before, denied_before, unanswered]
  })
}

test "a name that's added just as its player is removed is either refused or carries the denial" {
  play(() => {
    Families { admin, ann, bo, kit, .. } = families()
    deny_and_take_back(kit, bo)
    al = resident("Al", 1)
    removing = ann.client.new_call(Server.household.remove(kit.id))
    adding = al.client.new_call(Server.household.add("Kit", ""))
    race([removing, adding], replies => {
      expect statuses(replies) is [200, 200 | 400]
      report_game(al, bo, :won)
      expect admin.send(Server.referee.matches()).map(it => it.was_denied_before)
        == [replies[1].status() == 200]
    })
  })
}
