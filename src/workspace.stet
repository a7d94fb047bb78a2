// The scenarios of one connection, by their handles.
import ./building { Building, Name }
import ./changes { applied, Change }
import ./refusal { Refusal }
import ./solution { Room }

const max_scenarios = 10_000
const max_parts = 2_000_000  // Rooms, openings and fans, in all the scenarios together.

// A fork has its own building, so nothing that happens to its parent afterward affects it.
pub data Scenario { building: Building, revision: Int, parent: Name?, solved: LastSolution? }

// The pressures that a solve converged on. They're only ever used as a place to start the next.
pub data LastSolution { revision: Int, rooms: Frozen<List<Room>> }

// Where a solve starts, and which scenario that came from.
pub data Start { scenario: Name, rooms: Frozen<List<Room>> }

pub type Workspace {
  pub readonly scenarios: Map<Name, Scenario> = Map(),

  // Every version of every scenario gets the next number, so a revision names just one building,
  // even if a handle is used again.
  pub readonly last_revision: Int = 0,
}
  claim every _, scenario in @scenarios { scenario.revision <= @last_revision }

pub fn Workspace.new() -> Workspace { Workspace {} }

pub fn Workspace.get(self, name: Name) -> read Scenario fails Refusal {
  @scenarios.get(name) else fail Refusal.not_found("there is no scenario named {name}")
}

spec fn differs_only_in(name: Name, before: Workspace, after: Workspace) -> Bool {
  every other: Name {
    other == name or identical(after.scenarios.get(other), before.scenarios.get(other))
  }
}

// Returns the new scenario's revision.
pub fn Workspace.create(edit self, name: Name, building: Building) -> Int fails Refusal {
  claim differs_only_in(name, old self, self)
  claim if (old @scenarios).has(name) { fails }
  claim if fails { identical(self, old self) }

  @check_is_unused(name)
  @put_version(name, building, parent: none, solved: none)
}

// Returns the fork's revision.
pub fn Workspace.fork(edit self, name: Name, parent: Name, changes: [Change]) -> Int fails Refusal {
  claim differs_only_in(name, old self, self)
  claim if (old @scenarios).has(name) { fails }
  claim if fails { identical(self, old self) }

  @check_is_unused(name)
  building = applied(@get(parent).building, changes)
  @put_version(name, building, parent, solved: none)
}

// Returns the scenario's new revision.
pub fn Workspace.change(edit self, name: Name, changes: [Change]) -> Int fails Refusal {
  // Changing a fork never alters its parent, its siblings or any other scenario.
  claim differs_only_in(name, old self, self)
  claim if fails { identical(self, old self) }
  claim if succeeds {
    result > old @last_revision and @scenarios[name].revision == result
  }

  scenario = @get(name)
  building = applied(scenario.building, changes)
  @put_version(name, building, scenario.parent, scenario.solved)
}

// The scenario's forks stay, and its parent becomes theirs.
pub fn Workspace.release(edit self, name: Name) fails Refusal {
  claim if fails { identical(self, old self) }
  claim every other: Name {
    other == name
      or identical(@scenarios.get(other)?.building, (old @scenarios).get(other)?.building)
  }

  grandparent = copy @get(name).parent
  @scenarios.swap_remove(name)
  for _, edit scenario in @scenarios {
    if scenario.parent == name { scenario.parent = grandparent }
  }
}

// Prefers the scenario's own solution if it's up to date, then that of its nearest ancestor that
// has one, and then its own from before a change.
pub fn Workspace.start_for(self, name: Name) -> Start? fails Refusal {
  scenario = @get(name)
  own = scenario.solved.map(solved => Start { scenario: name, rooms: solved.rooms })
  if scenario.solved?.revision == scenario.revision { return own }

  var next = scenario.parent
  while next is some(ancestor) {
    if @scenarios[ancestor].solved is some(solved) {
      return Start { scenario: ancestor, rooms: solved.rooms }
    }

    next = @scenarios[ancestor].parent
  }

  own
}

// Does nothing if the scenario was changed or released while it was being solved.
pub fn Workspace.keep_solution(edit self, name: Name, take solved: LastSolution) {
  claim differs_only_in(name, old self, self)
  claim identical(@scenarios.get(name)?.building, (old @scenarios).get(name)?.building)
  claim if (old @scenarios).get(name)?.revision != (old solved).revision {
    identical(self, old self)
  }

  edit scenario = @scenarios.get(name) else return
  if scenario.revision == solved.revision { scenario.solved = solved }
}

fn Workspace.check_is_unused(self, name: Name) {
  if @scenarios.has(name) {
    fail Refusal.exists("there is already a scenario named {name}")
  }
}

fn Workspace.put_version(
  edit self,
  name: Name,
  building: Building,
  parent: Name?,
  solved: LastSolution?,
) -> Int {
  version = Scenario { building, revision: @last_revision + 1, parent, solved }
  @check_has_room(name, version)
  @last_revision += 1
  @scenarios[name] = version
  @last_revision
}

fn Workspace.check_has_room(self, name: Name, version: Scenario) {
  var scenarios = 1, parts = version.part_count()
  for other, scenario in @scenarios {
    if other == name { continue }
    scenarios += 1
    parts += scenario.part_count()
  }

  if scenarios > max_scenarios or parts > max_parts {
    fail Refusal.full("a connection has at most {max_scenarios} scenarios and {max_parts} parts")
  }
}

// An old solution may still hold rooms that the building has lost.
fn Scenario.part_count(self) -> Int {
  parts = @building.parts.value
  max(parts.rooms.size, @solved?.rooms.size else 0) + parts.openings.size + parts.fans.size
}
