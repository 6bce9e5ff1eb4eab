// The players whom the user looks after, where they add, correct and remove them.
import icons { Icon }
import router
import widgets/dialog
import ../../src/household { Member }
import ../../src/players { Neighbor }
import ./details_form { PlayerSettings }
import ./layout { Field }
import ./neighbor_tag { NeighborTag }

pub view HouseholdList(members: List<Member>) {
  var is_adding = false

  <section>
    <header>
      <h2>"Your household"</h2>
      <button on.click={@is_adding = true}>
        <Icon name={icons.user_plus}/>"Add someone from your house"
      </button>
    </header>
    if members.size > 1 {
      <ul class="list">
        for member in members[1..] key member.player.id {
          <WardRow ward={member.player}/>
        }
      </ul>
    } else {
      <p class="muted">"Anyone at your house who has no account can play from this phone."</p>
    }
  </section>
  if @is_adding { <AddDialog on.close={@is_adding = false}/> }
}

view WardRow(ward: Neighbor) {
  var is_open = false

  fn remove() {
    (id, question) = (copy ward.id, "Take {ward.name} off the roster?")
    if await dialog.confirm(question, accept: "Yes, remove", is_destructive: true) {
      await Server.household.remove(id)

      // Play's query would be refused for a player who has gone.
      if router.query("ward") == id { router.replace("/") }
    }
  }

  <li>
    <NeighborTag neighbor={ward} detail={if ward.is_on_break { "On a break" } else { none }}/>
    <button class="small" aria-label="Edit {ward.name}" on.click={@is_open = true}>"Edit"</button>
    if @is_open {
      <dialog.Dialog aria-label="Edit {ward.name}" on.close={@is_open = false}>
        <div class="stack">
          <NeighborTag neighbor={ward}/>
          <PlayerSettings player={ward}/>
          <div class="row">
            <button class="ghost danger" on.click={await remove()}>"Remove from the roster"</button>
            <button class="end" on.click={@is_open = false}>"Close"</button>
          </div>
        </div>
      </dialog.Dialog>
    }
  </li>
}

view AddDialog(on.close) {
  <dialog.Dialog aria-label="Add someone from your house" on.close={on.close()}>
    <form
      on.submit={
        await Server.household.add(form)
        await on.close()
      }
    >
      <h2>"Add someone from your house"</h2>
      <p class="muted">"They play like anyone else, and you report and answer for them."</p>
      <Field label="Name" name="name" required autocomplete="off"/>
      <Field label="How can people spot them? (optional)" name="look_for"/>
      <footer>
        <button class="primary">"Add"</button>
        <button type="button" on.click={on.close()}>"Cancel"</button>
      </footer>
    </form>
  </dialog.Dialog>
}
