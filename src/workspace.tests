import ./samples { suite }

// A base with two forks, one of which has a fork of its own.
fn family() -> Workspace {
  var workspace = Workspace()
  _ = workspace.create("base", Building(suite()))
  _ = workspace.fork("propped", "base", [:open("door")])
  _ = workspace.fork("outage", "base", [:stop("exhaust")])
  _ = workspace.fork("both", "propped", [:stop("exhaust")])
  workspace
}

test "a fork begins as its parent was, with its own changes" {
  var workspace = family()
  _ = workspace.change("propped", [:close("door")])
  parts = workspace.get("both").building.parts
  expect parts.openings[0].is_open and not parts.fans[2].is_running
  expect workspace.get("propped").building.parts.value == suite()
}

test "a released scenario's forks pass to its parent, and not to the next user of its name" {
  var workspace = family()
  workspace.release("propped")
  expect workspace.get("propped") fails :not_found(_)
  expect workspace.fork("propped", "both", []) == 5
  expect workspace.get("both").parent == "base"

  workspace.release("base")
  expect workspace.get("both").parent is none
}
