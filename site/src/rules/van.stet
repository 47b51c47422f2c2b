// The van, and the limits that it puts on a visit.
import json { Json }

pub type Room = Int where 1 <= it <= 3

// `room` is how many pets can be aboard together. A van without the power to run its water heater
// and its dryer together can't bathe one pet while another dries.
pub data Limits { room: Room = 2, can_bathe_while_drying: Bool = true }
pub Limits is Json

pub type Capacity = Int where 1 <= it <= 999, "Enter whole liters, from 1 to 999."

// Both figures are in liters.
pub data Tank { capacity: Capacity = 200, remaining: Size = 150 } where remaining <= capacity
pub Tank is Json

// Returns false, and leaves the tank as it was, if it can't hold that much.
pub fn Tank.set_remaining(edit self, liters: Int) -> Bool {
  claim result == (0 <= liters <= @capacity) and @capacity == old @capacity
  claim @remaining == if result { liters } else { old @remaining }

  if liters < 0 or liters > @capacity { return false }
  @remaining = liters
  true
}

pub fn Tank.resized(self, capacity: Capacity) -> Tank {
  // A new size never adds water, and loses only what won't fit.
  claim result.capacity == capacity and result.remaining <= @remaining
  claim result.remaining == @remaining or result.remaining == capacity

  Tank { capacity, remaining: min(@remaining, capacity) }
}
