// Which member of the household a screen is for. A ward's id is in the address, as `ward`, so each
// browser tab has its own.
import widgets/tabs
import ../../src/household { Member }
import ../../src/players { Named, Neighbor }
import ./layout { WaitingCount }

// Goes around a screen's contents. It adds nothing for someone who looks after nobody.
pub view PlayingAs(members: List<Member>, ward: Named?, on.switch: Text?, children: view()) {
  live ids = members.map(member => as_ward(member.player)?.id)

  if members.size > 1 {
    <tabs.Tabs
      id="household"
      class="household"
      aria-label="Play as"
      items={@ids}
      selected={ward?.id}
      on.select={on.switch(value)}
    >
      view label(id) {
        if members.first_where(it => as_ward(it.player)?.id == id) is some(member) {
          <span class="name">"{member.player.name} "</span>
          <WaitingCount count={member.waiting_count}/>
        }
      }
    </tabs.Tabs>
    <tabs.Panel id="household" class="stack panel">
      <p class="playing-as {members[0].player.side.name}">
        "Playing as {ward?.name else members[0].player.name}"
      </p>
      children()
    </tabs.Panel>
  } else {
    children()
  }
}

// A member of the user's household is their ward, unless it's they themselves.
pub fn as_ward(member: Neighbor?) -> Named? {
  player = try member
  player.guardian.map(_ => Named { id: player.id, name: player.name })
}

pub fn link_for(ward_id: Text?, address: Href) -> Href {
  if ward_id is some(id) { "{address}?ward={id}" } else { address }
}
