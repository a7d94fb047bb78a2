// The cases of a failure study, each of which is a set of changes to one building.
import json { Json, RawJson }
import ./building { Building, Name }
import ./changes { applied, Change }
import ./refusal { Refusal }

const max_listed = 1_000
const unchanged_name = "as is"

// A case that a client gave. Its changes are only read as they're made, so that a malformed one is
// blamed on its case. A million of them also take far less memory as text. It's frozen so that a
// study holds just one copy, and so that the check for a full server counts it.
pub data ListedCase is Json { name: Name, changes: Frozen<RawJson> }

// What follows the unchanged building.
pub type Cases = defaults | listed(List<ListedCase>)

pub type Case = as_is | stop(fan: Name) | open(door: Name) | listed(ListedCase)

// This checks the list, but not the cases' changes, which can take minutes.
pub fn Cases.new(take given: List<ListedCase>?) -> Cases fails Refusal {
  listed = given else return :defaults
  if listed.is_empty() { fail Refusal.invalid("a list of cases can't be empty") }
  if listed.size > max_listed {
    fail Refusal.too_large("a study lists at most {max_listed} cases")
  }

  var names = Set<Text>()
  names.add(unchanged_name)
  for case in listed {
    if not names.add(case.name) {
      fail Refusal.invalid("there is already a case named {case.name}")
    }
  }

  :listed(listed)
}

// Returns every case of a study of this building, in order.
pub fn Cases.for_building(self, building: Building) -> List<Case> {
  claim result is [:as_is, ..]

  // No case is left out.
  claim match self {
    :listed(listed) => result.size == listed.size + 1
      and every i, case in listed { identical(result[i + 1], :listed(case)) }
    :defaults => (every fan in building.parts.fans {
      if fan.is_running {
        any case in result { case is :stop(name) and name == fan.name }
      }
    })
      and every door in building.parts.openings {
        if door.open_coefficient is not none and not door.is_open {
          any case in result { case is :open(name) and name == door.name }
        }
      }
  }

  parts = building.parts.value
  others = match self {
    :listed(listed) => listed.map(case => Case.listed(case))
    :defaults => {
      running = parts.fans.filter(fan => fan.is_running)
      shut = parts.openings.filter(each => each.open_coefficient is not none and not each.is_open)
      running.map(fan => Case.stop(fan.name)) + shut.map(door => Case.open(door.name))
    }
  }

  [Case.as_is] + others
}

pub fn Case.name(self) -> Text {
  match self {
    :as_is => unchanged_name
    :stop(fan) => "stop {fan}"
    :open(door) => "open {door}"
    :listed(case) => case.name
  }
}

// Changes the building as a fork would. A refusal's message names this case.
pub fn Case.applied_to(self, building: Building) -> Building fails Refusal {
  applied(building, @changes()) catch e { fail e.prefixed("in the case {@name()}, ") }
}

fn Case.changes(self) -> List<Change> fails Refusal {
  match self {
    :as_is => []
    :stop(fan) => [:stop(fan)]
    :open(door) => [:open(door)]
    :listed(case) => json.decode_strict<List<Change>>(
      case.changes.text(),
      accepts_non_finite: false,
    ) catch e {
      fail Refusal.invalid("{e}")
    }
  }
}
