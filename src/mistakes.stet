// The typing mistakes that the program can undo.
import ./globe { Position }

// The simpler mistakes come first. A sign belongs to the coordinate as it is after any swap.
pub table Mistake         | swaps: Bool | signs_latitude: Bool | signs_longitude: Bool | description: Str {
  latitude_minus          | false       | true                 | false                 | "latitude lost its minus sign"
  longitude_minus         | false       | false                | true                  | "longitude lost its minus sign"
  swapped                 | true        | false                | false                 | "coordinates swapped"
  both_minus              | false       | true                 | true                  | "both minus signs lost"
  swapped_latitude_minus  | true        | true                 | false                 | "swapped, and latitude lost its minus sign"
  swapped_longitude_minus | true        | false                | true                  | "swapped, and longitude lost its minus sign"
  swapped_both_minus      | true        | true                 | true                  | "swapped, and both minus signs lost"
}

// Returns what was meant if this mistake was made, or none if it can't have been made here.
pub inline fn Mistake.undo(self, typed: Position) -> Position? {
  claim if result is some(meant) { meant.is_on_globe() and is_retyping(typed, meant) }

  (latitude, longitude) = if @swaps {
    (typed.longitude, typed.latitude)
  } else {
    (typed.latitude, typed.longitude)
  }

  if (@signs_latitude and latitude <= 0) or (@signs_longitude and longitude <= 0) { return none }
  meant = Position {
    latitude: if @signs_latitude { -latitude } else { latitude },
    longitude: if @signs_longitude { -longitude } else { longitude },
  }

  if meant.is_on_globe() { meant } else { none }
}

// Whether `meant` has the same two numbers as `typed`, in either order, with no change but for
// added minus signs.
pub spec fn is_retyping(typed: Position, meant: Position) -> Bool {
  (is_same_number(typed.latitude, meant.latitude)
      and is_same_number(typed.longitude, meant.longitude))
    or (is_same_number(typed.longitude, meant.latitude)
      and is_same_number(typed.latitude, meant.longitude))
}

// The table has every mix of a swap and lost signs.
pub proof fn some_mistake_leads_to(typed: Position, meant: Position) {
  claim if is_retyping(typed, meant) and meant.is_on_globe() and meant != typed {
    any mistake in Mistake.all { mistake.undo(typed) == meant }
  }
}

spec fn is_same_number(typed: Int, meant: Int) -> Bool {
  meant == typed or (typed > 0 and meant == -typed)
}
