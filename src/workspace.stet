// The scenarios of one connection, by their handles.
import ./building { Building, Name }
import ./refusal { Refusal }

pub data Scenario { building: Building, revision: Int }

pub type Workspace {
  pub readonly by_name: Map<Name, Scenario> = Map(),

  // Every version of every scenario gets the next number, so a revision names just one building,
  // even if a handle is used again.
  last_revision: Int = 0,
}

pub fn Workspace.new() -> Workspace { Workspace {} }

pub fn Workspace.get(self, name: Name) -> read Scenario fails Refusal {
  @by_name.get(name) else fail Refusal.not_found("there is no scenario named {name}")
}

// Returns the new scenario's revision.
pub fn Workspace.create(edit self, name: Name, building: Building) -> Int fails Refusal {
  if @by_name.has(name) {
    fail Refusal.exists("there is already a scenario named {name}")
  }

  @last_revision += 1
  @by_name[name] = Scenario { building, revision: @last_revision }
  @last_revision
}
