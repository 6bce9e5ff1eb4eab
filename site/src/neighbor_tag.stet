// How a neighbor is shown wherever they're listed.
import ../../share/street { HouseNumber, side_of }
import ../../src/players { Neighbor }

// A little house in its side's color, with its number on the front.
pub view HousePlate(house: HouseNumber) {
  <span class="plate {side_of(house).name}" role="img" aria-label="Number {house}">"{house}"</span>
}

pub view NeighborTag(neighbor: Neighbor) {
  <div class="tag">
    <HousePlate house={neighbor.house}/>
    <div>
      <strong>{neighbor.name}</strong>
      if not neighbor.look_for.is_blank() { <small>{neighbor.look_for}</small> }
    </div>
  </div>
}
