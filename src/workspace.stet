// The scenarios of one connection, by their handles.
import ./building { Building, Name }
import ./changes { applied, Change }
import ./refusal { Refusal }

// A fork has its own building, so nothing that happens to its parent afterward affects it.
pub data Scenario { building: Building, revision: Int, parent: Name? = none }

pub type Workspace {
  pub readonly scenarios: Map<Name, Scenario> = Map(),

  // Every version of every scenario gets the next number, so a revision names just one building,
  // even if a handle is used again.
  pub readonly last_revision: Int = 0,
}
  claim every _, scenario in @scenarios { scenario.revision <= @last_revision }

pub fn Workspace.new() -> Workspace { Workspace {} }

pub fn Workspace.get(self, name: Name) -> read Scenario fails Refusal {
  @scenarios.get(name) else fail Refusal.not_found("there is no scenario named {name}")
}

spec fn differs_only_in(name: Name, before: Workspace, after: Workspace) -> Bool {
  every other: Name {
    other == name or identical(after.scenarios.get(other), before.scenarios.get(other))
  }
}

// Returns the new scenario's revision.
pub fn Workspace.create(edit self, name: Name, building: Building) -> Int fails Refusal {
  claim differs_only_in(name, old self, self)
  claim if (old @scenarios).has(name) { fails }
  claim if fails { identical(self, old self) }

  @check_is_unused(name)
  @put_version(name, building, parent: none)
}

// Returns the fork's revision.
pub fn Workspace.fork(edit self, name: Name, parent: Name, changes: [Change]) -> Int fails Refusal {
  claim differs_only_in(name, old self, self)
  claim if (old @scenarios).has(name) { fails }
  claim if fails { identical(self, old self) }

  @check_is_unused(name)
  building = applied(@get(parent).building, changes)
  @put_version(name, building, parent)
}

// Returns the scenario's new revision.
pub fn Workspace.change(edit self, name: Name, changes: [Change]) -> Int fails Refusal {
  // Changing a fork never alters its parent, its siblings or any other scenario.
  claim differs_only_in(name, old self, self)
  claim if fails { identical(self, old self) }
  claim if succeeds {
    result > old @last_revision and @scenarios[name].revision == result
  }

  scenario = @get(name)
  building = applied(scenario.building, changes)
  @put_version(name, building, scenario.parent)
}

// The scenario's forks stay, and its parent becomes theirs.
pub fn Workspace.release(edit self, name: Name) fails Refusal {
  claim if fails { identical(self, old self) }
  claim every other: Name {
    other == name
      or identical(@scenarios.get(other)?.building, (old @scenarios).get(other)?.building)
  }

  grandparent = copy @get(name).parent
  @scenarios.swap_remove(name)
  for _, edit scenario in @scenarios {
    if scenario.parent == name { scenario.parent = grandparent }
  }
}

fn Workspace.check_is_unused(self, name: Name) {
  if @scenarios.has(name) {
    fail Refusal.exists("there is already a scenario named {name}")
  }
}

fn Workspace.put_version(edit self, name: Name, building: Building, parent: Name?) -> Int {
  @last_revision += 1
  @scenarios[name] = Scenario { building, revision: @last_revision, parent }
  @last_revision
}
