// How a neighbor is shown wherever they're listed.
import ../../share/street { HouseNumber, side_of }
import ../../src/players { Neighbor }

// A little house in its side's color, with its number on the front.
pub view HousePlate(house: HouseNumber) {
  <span class="plate {side_of(house).name}" role="img" aria-label="Number {house}">"{house}"</span>
}

// `detail` goes under their name, in place of how to spot them.
pub view NeighborTag(neighbor: Neighbor, detail: Text? = none) {
  live small_print = detail else neighbor.look_for

  <div class="tag">
    <HousePlate house={neighbor.house}/>
    <div>
      <strong>{neighbor.name}</strong>
      <WithGuardian name={neighbor.guardian?.name}/>
      if not @small_print.is_blank() { <small>{@small_print}</small> }
    </div>
  </div>
}

// Says whom to find, for a player who is looked after.
pub view WithGuardian(name: Text?) {
  if name is some(guardian) { <small class="guardian">"With {guardian}"</small> }
}

// Whether anyone answers for them in the app.
pub fn is_reachable(neighbor: Neighbor) -> Bool {
  neighbor.has_account or neighbor.guardian is not none
}
