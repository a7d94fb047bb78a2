// The scenarios of one connection, by their handles.
import ./building { Building, Description, Name }
import ./changes { applied, Change }
import ./refusal { Refusal }
import ./solution { Room }

const max_scenarios = 10_000
const max_parts = 2_000_000  // Rooms, openings and fans, in all the scenarios together.

// A fork has its own building, so nothing that happens to its parent afterward affects it.
pub data Scenario { building: Building, revision: Int, parent: Name?, solved: LastSolution? }

// The pressures that a solve converged on. They're only ever used as a place to start the next.
// `revision` is the latest that they were kept for, and they're current while that's the
// scenario's.
pub data LastSolution { revision: Int, rooms: Frozen<List<Room>> }

// Where a solve starts, and which scenario that came from.
pub data Start { scenario: Name, rooms: Frozen<List<Room>> }

pub type Workspace {
  pub readonly scenarios: Map<Name, Scenario> = Map(),

  // Every version of every scenario gets the next number, so a revision names just one building,
  // even if a handle is used again.
  pub readonly last_revision: Int = 0,
}
  claim every _, scenario in @scenarios { scenario.revision <= @last_revision }
  claim every pub method { keeps_revisions(old self, self) }

  // So an old solution's revision never comes to be the current one.
  claim every _, scenario in @scenarios {
    if scenario.solved is some(solved) { solved.revision <= scenario.revision }
  }

// A revision that has been given out never passes to another handle or another building.
pub spec fn keeps_revisions(before: Workspace, after: Workspace) -> Bool {
  before.last_revision <= after.last_revision and every name, now in after.scenarios {
    if now.revision <= before.last_revision {
      before.scenarios.get(name) is some(was)
        and was.revision == now.revision
        and identical(was.building, now.building)
    }
  }
}

pub fn Workspace.new() -> Workspace { Workspace {} }

pub fn Workspace.get(self, name: Name) -> read Scenario fails Refusal {
  @scenarios.get(name) else fail Refusal.not_found("there is no scenario named {name}")
}

pub spec fn differs_only_in(name: Name, before: Workspace, after: Workspace) -> Bool {
  every other: Name {
    other == name or identical(after.scenarios.get(other), before.scenarios.get(other))
  }
}

// The next four say all that a successful create, fork, change or release does to the scenarios.
pub spec fn is_created(
  name: Name,
  parts: Description,
  before: Workspace,
  after: Workspace,
) -> Bool {
  not before.scenarios.has(name)
    and differs_only_in(name, before, after)
    and after.scenarios.get(name) is some(now)
    and identical(now.building.parts.value, parts)
    and now.revision > before.last_revision
    and now.parent is none
    and now.solved is none
}

pub spec fn is_forked(
  name: Name,
  parent: Name,
  changes: [Change],
  before: Workspace,
  after: Workspace,
) -> Bool {
  not before.scenarios.has(name)
    and before.scenarios.get(parent) is some(source)
    and differs_only_in(name, before, after)
    and after.scenarios.get(name) is some(now)
    and now.revision > before.last_revision
    and is_applied(changes, source.building, now.building)
    and now.parent == parent
    and now.solved is none
}

pub spec fn is_changed(name: Name, changes: [Change], before: Workspace, after: Workspace) -> Bool {
  before.scenarios.get(name) is some(was)
    and differs_only_in(name, before, after)
    and after.scenarios.get(name) is some(now)
    and now.revision > before.last_revision
    and is_applied(changes, was.building, now.building)
    and now.parent == was.parent
    and if was.solved is some(solved)
        and solved.revision == was.revision
        and keeps_solution_current(changes, was.building, now.building) {
          identical(now.solved, some(LastSolution { ..solved, revision: now.revision }))
        } else {
          identical(now.solved, was.solved)
        }
}

pub spec fn is_released(name: Name, before: Workspace, after: Workspace) -> Bool {
  before.scenarios.get(name) is some(gone) and every other: Name {
    if other != name and before.scenarios.get(other) is some(was) {
      parent = if was.parent == name { gone.parent } else { was.parent }
      identical(after.scenarios.get(other), some(Scenario { ..was, parent }))
    } else {
      not after.scenarios.has(other)
    }
  }
}

spec fn is_applied(changes: [Change], before: Building, after: Building) -> Bool {
  applied(before, changes) returns changed and identical(after, changed)
}

// Returns the new scenario's revision.
pub fn Workspace.create(edit self, name: Name, building: Building) -> Int fails Refusal {
  claim differs_only_in(name, old self, self)
  claim if (old @scenarios).has(name) { fails }
  claim if fails { identical(self, old self) }
  claim if succeeds {
    is_created(name, building.parts.value, old self, self) and @scenarios[name].revision == result
  }

  @check_is_unused(name)
  @put_version(name, building, parent: none, solved: none)
}

// Returns the fork's revision.
pub fn Workspace.fork(edit self, name: Name, parent: Name, changes: [Change]) -> Int fails Refusal {
  claim differs_only_in(name, old self, self)
  claim if (old @scenarios).has(name) { fails }
  claim if fails { identical(self, old self) }
  claim if succeeds {
    is_forked(name, parent, changes, old self, self) and @scenarios[name].revision == result
  }

  @check_is_unused(name)
  building = applied(@get(parent).building, changes)
  @put_version(name, building, parent, solved: none)
}

// Returns the scenario's new revision.
pub fn Workspace.change(edit self, name: Name, changes: [Change]) -> Int fails Refusal {
  // Changing a fork never alters its parent, its siblings or any other scenario.
  claim differs_only_in(name, old self, self)
  claim if fails { identical(self, old self) }
  claim if succeeds {
    is_changed(name, changes, old self, self) and @scenarios[name].revision == result
  }

  was = copy @get(name)
  building = applied(was.building, changes)
  revision = @put_version(name, building, was.parent, was.solved)
  if was.current_pressures() is some(rooms)
      and keeps_solution_current(changes, was.building, building) {
    @keep_solution(name, LastSolution { revision, rooms })
  }

  revision
}

// Setting a min_drop mustn't move any air, but a solve that started from a parent's pressures could
// end elsewhere within the tolerance. So the scenario keeps starting from its own. Only putting an
// opening can set a min_drop, so no other change needs this, even one that alters nothing.
fn keeps_solution_current(changes: [Change], before: Building, after: Building) -> Bool {
  changes.any(change => change is :put_opening(_)) and after.is_same_but_for_min_drops(before)
}

// The scenario's forks stay, and its parent becomes theirs.
pub fn Workspace.release(edit self, name: Name) fails Refusal {
  claim if fails { identical(self, old self) }
  claim succeeds == (old @scenarios).has(name)
  claim if succeeds { is_released(name, old self, self) }
  claim every other: Name {
    other == name
      or identical(@scenarios.get(other)?.building, (old @scenarios).get(other)?.building)
  }

  grandparent = copy @get(name).parent
  @scenarios.swap_remove(name)
  for _, edit scenario in @scenarios {
    if scenario.parent == name { scenario.parent = grandparent }
  }
}

// Prefers the scenario's own solution if it's current, then that of its nearest ancestor that
// has one, and then its own from before a change.
pub fn Workspace.start_for(self, name: Name) -> Start? fails Refusal {
  scenario = @get(name)
  if scenario.current_pressures() is some(rooms) { return Start { scenario: name, rooms } }

  var next = scenario.parent
  while next is some(ancestor) {
    if @scenarios[ancestor].solved is some(solved) {
      return Start { scenario: ancestor, rooms: solved.rooms }
    }

    next = @scenarios[ancestor].parent
  }

  scenario.solved.map(solved => Start { scenario: name, rooms: solved.rooms })
}

// Does nothing if the scenario was changed or released while it was being solved.
pub fn Workspace.keep_solution(edit self, name: Name, take solved: LastSolution) {
  claim differs_only_in(name, old self, self)
  claim identical(@scenarios.get(name)?.building, (old @scenarios).get(name)?.building)
  claim if (old @scenarios).get(name)?.revision != (old solved).revision {
    identical(self, old self)
  } else {
    identical(@scenarios.get(name), some(Scenario { ..(old @scenarios)[name], solved: old solved }))
  }

  edit scenario = @scenarios.get(name) else return
  if scenario.revision == solved.revision { scenario.solved = solved }
}

fn Workspace.check_is_unused(self, name: Name) {
  if @scenarios.has(name) {
    fail Refusal.exists("there is already a scenario named {name}")
  }
}

fn Workspace.put_version(
  edit self,
  name: Name,
  building: Building,
  parent: Name?,
  solved: LastSolution?,
) -> Int {
  proved require if solved is some(kept) { kept.revision <= @last_revision }

  revision = @last_revision + 1
  version = Scenario { building, revision, parent, solved }
  @check_fits(name, version)
  @last_revision = revision
  @scenarios[name] = version
  revision
}

fn Workspace.check_fits(self, name: Name, version: Scenario) {
  var scenarios = 1, parts = version.part_count()
  for other, scenario in @scenarios {
    if other == name { continue }
    scenarios += 1
    parts += scenario.part_count()
  }

  if scenarios > max_scenarios or parts > max_parts {
    fail Refusal.full("a connection has at most {max_scenarios} scenarios and {max_parts} parts")
  }
}

// Returns none if it has no solution, or only an old one.
fn Scenario.current_pressures(self) -> Frozen<List<Room>>? {
  solved = try @solved
  if solved.revision == @revision { solved.rooms } else { none }
}

// An old solution may still hold rooms that the building has lost.
fn Scenario.part_count(self) -> Int {
  parts = @building.parts.value
  max(parts.rooms.size, @solved?.rooms.size else 0) + parts.openings.size + parts.fans.size
}
