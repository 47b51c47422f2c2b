// The van, and the limits that it puts on a visit.
import json { Json }

pub type Room = Int where 1 <= it <= 3

// `room` is how many pets can be aboard together. A van without the power to run its water heater
// and its dryer together can't bathe one pet while another dries.
pub data Limits { room: Room = 2, can_bathe_while_drying: Bool = true }
pub Limits is Json
