// Asks a newcomer for their house number, and shows which side that puts them on.
import ../../share/street { HouseNumber, Side, side_of }
import ../../src/players
import ./layout { Field }

pub view JoinSideForm(name: Str) {
  var typed_house = ""
  live side = side_for(@typed_house)

  // allow(unchecked-edit): The name is only suggested, and this form can be sent just once.
  <form class="card single" on.submit={await Server.players.join(form)}>
    <hgroup>
      <h1>"Which house is yours?"</h1>
      <p>"Your number picks your team. Leave off any letter, so 12B is 12."</p>
    </hgroup>
    <Field
      label="House number"
      name="house"
      inputmode="numeric"
      required
      on.input={@typed_house = value}
    />
    <Field label="Your name" name="name" value={name} required/>
    <Field
      label="How can people spot you? (optional)"
      name="look_for"
      placeholder="Yellow hat, near the grill"
    />
    if @side is some(side) {
      <button class="primary team {side.name}">"Join the {side.team}"</button>
    } else {
      <button class="primary">"Join your side"</button>
    }
  </form>
}

// Takes the place of whatever would show who is playing, for someone who may not see that.
pub view JoinFirst() {
  <div class="card single stack">
    <p>"Join a side first, to see who's playing."</p>
    <a class="button primary" href="/">"Join a side"</a>
  </div>
}

fn side_for(typed: Str) -> Side? { side_of(try HouseNumber.of(try typed.trim().to_int())) }
