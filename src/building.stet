// A building's rooms, openings and fans. Flows are in L/s, and pressures in Pa.
import json { Json }
import ./refusal { Refusal }

pub const outside = "outside"  // Openings and fans can lead here, where the pressure is always 0.
pub const max_rooms = 5_000
pub const max_links = 20_000  // A link is an opening or a fan.

pub type Name = Text where is_name(it), "must be 1 to 64 bytes, with no control characters"

fn is_name(text: Str) -> Bool { 1 <= text.size <= 64 and not text.has_controls() }

pub type Coefficient = F64 where 0.001 <= it <= 100_000.0, "must be 0.001 to 100000"
pub type Exponent = F64 where 0.5 <= it <= 1.0, "must be 0.5 to 1"
pub type FanFlow = F64 where it == 0.0 or 0.001 <= it <= 100_000.0, "must be 0, or 0.001 to 100000"
pub type StallPressure = F64 where 1.0 <= it <= 100_000.0, "must be 1 to 100000"
pub type MinDrop = F64 where 0.001 <= it <= 1_000.0, "must be 0.001 to 1000"

// Forward is from an opening's `from` to its `to`.
pub type Direction = forward | backward

// Takes a rate or a drop that's measured forward, and measures it in this direction instead.
pub fn Direction.measure<T: Addable>(self, amount: T) -> T {
  match self {
    :forward => amount
    :backward => 0 - amount  // Negating a drop of 0 would have it sent as -0.
  }
}

// A leak, or a door if it has an `open_coefficient`.
pub data Opening {
  name: Name,
  from: Name,
  to: Name,
  coefficient: Coefficient,  // The flow at 1 Pa. For a door, that's while it's shut.
  exponent: Exponent = 0.5,
  open_coefficient: Coefficient? = none,
  is_open: Bool = false,
  required: Direction? = none,
  min_drop: MinDrop? = none,  // What it has to hold in the required direction, unless it's open.
}

pub data Fan {
  name: Name,
  from: Name,
  to: Name,
  flow: FanFlow,
  stall_pressure: StallPressure? = none,  // Without one, the flow is the same at any pressure.
  is_running: Bool = true,
}

// A building as a client describes it, which may not make sense.
pub data Description is Json {
  rooms: List<Name>,
  openings: List<Opening> = [],
  fans: List<Fan> = [],
}

// A description that has been checked. It never changes, so copies share their memory.
pub type Building { pub readonly parts: Frozen<Description> }
  // Only a door can be open, so a leak is never excused from its min_drop.
  claim every opening in @parts.openings {
    if opening.is_open { opening.open_coefficient is not none }
  }

  claim every opening in @parts.openings {
    if opening.min_drop is not none { opening.required is not none }
  }

pub fn Building.new(take parts: Description) -> Building fails Refusal {
  if parts.rooms.size > max_rooms or parts.openings.size + parts.fans.size > max_links {
    fail Refusal.too_large("a building has at most {max_rooms} rooms and {max_links} links")
  }

  var places = Set<Text>(), links = Set<Text>()
  places.add(outside)
  for room in parts.rooms {
    if not places.add(room) {
      fail Refusal.invalid("there is already a place named {room}")
    }
  }

  for opening in parts.openings {
    check_link(edit links, places, opening.name, opening.from, opening.to)
    if opening.is_open and opening.open_coefficient is none {
      fail Refusal.invalid("{opening.name} can't be open, as it has no open_coefficient")
    }

    if opening.min_drop is not none and opening.required is none {
      fail Refusal.invalid("{opening.name} can't have a min_drop, as it has no required direction")
    }
  }

  for fan in parts.fans { check_link(edit links, places, fan.name, fan.from, fan.to) }

  Building { parts: Frozen.of(parts) }
}

// This is true of two buildings that are exactly the same, too.
pub fn Building.is_same_but_for_min_drops(self, other: Building) -> Bool {
  (ours, theirs) = (@parts.value, other.parts.value)
  ours.rooms == theirs.rooms
    and ours.fans == theirs.fans
    and ours.openings.size == theirs.openings.size
    and every i, opening in ours.openings {
      opening == Opening { ..theirs.openings[i], min_drop: opening.min_drop }
    }
}

fn check_link(edit links: Set<Text>, places: Set<Text>, name: Str, from: Str, to: Str) {
  if not links.add(name) {
    fail Refusal.invalid("two openings or fans are named {name}")
  }

  if from == to { fail Refusal.invalid("{name} leads from {from} to itself") }
  for end in [from, to] {
    if not places.has(end) {
      fail Refusal.invalid("{name} leads to {end}, which isn't a room")
    }
  }
}
