// The small changes that a client can make to a building.
import json { Json }
import ./building { Building, Description, Fan, Name, Opening }
import ./refusal { Refusal }

// Each change searches the building, so this limits how long one request can take.
pub const max_changes = 1_000

pub type Change =
  | open(Name)
  | close(Name)
  | start(Name)
  | stop(Name)
  | put_opening(Opening)  // Adds one, or replaces the one that has its name.
  | put_fan(Fan)          // Likewise.
  | remove_opening(Name)
  | remove_fan(Name)
  | add_room(Name)
  | remove_room(Name)

pub Change is Json

// The changes are made in order, and only the end result has to make sense.
pub fn applied(original: Building, changes: [Change]) -> Building fails Refusal {
  if changes.is_empty() { return original }
  if changes.size > max_changes {
    fail Refusal.too_large("a request has at most {max_changes} changes")
  }

  var parts = copy original.parts.value
  for change in changes { apply(edit parts, change) }
  Building(parts)
}

fn apply(edit parts: Description, change: Change) {
  match change {
    :open(name) => parts.openings[door_index(parts, name)].is_open = true
    :close(name) => parts.openings[door_index(parts, name)].is_open = false
    :start(name) => parts.fans[fan_index(parts, name)].is_running = true
    :stop(name) => parts.fans[fan_index(parts, name)].is_running = false
    :put_opening(opening) => match parts.openings.find_where(each => each.name == opening.name) {
      some(index) => parts.openings[index] = opening
      none => parts.openings.push(opening)
    }
    :put_fan(fan) => match parts.fans.find_where(each => each.name == fan.name) {
      some(index) => parts.fans[index] = fan
      none => parts.fans.push(fan)
    }
    :remove_opening(name) => _ = parts.openings.remove(opening_index(parts, name))
    :remove_fan(name) => _ = parts.fans.remove(fan_index(parts, name))
    :add_room(name) => parts.rooms.push(name)
    :remove_room(name) => _ = parts.rooms.remove(room_index(parts, name))
  }
}

fn room_index(parts: Description, name: Name) -> Size {
  parts.rooms.find(name) else fail Refusal.not_found("there is no room named {name}")
}

fn opening_index(parts: Description, name: Name) -> Size {
  parts.openings.find_where(opening => opening.name == name)
    else fail Refusal.not_found("there is no opening named {name}")
}

fn door_index(parts: Description, name: Name) -> Size {
  index = opening_index(parts, name)
  if parts.openings[index].open_coefficient is none {
    fail Refusal.invalid("{name} isn't a door, as it has no open_coefficient")
  }

  index
}

fn fan_index(parts: Description, name: Name) -> Size {
  parts.fans.find_where(fan => fan.name == name)
    else fail Refusal.not_found("there is no fan named {name}")
}
