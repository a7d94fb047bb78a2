import ./building { Description, Opening }
import ./samples { suite }

// A base with two forks, one of which has a fork of its own.
fn family() -> Workspace {
  var workspace = Workspace()
  _ = workspace.create("base", Building(suite()))
  _ = workspace.fork("propped", "base", [:open("door")])
  _ = workspace.fork("outage", "base", [:stop("exhaust")])
  _ = workspace.fork("both", "propped", [:stop("exhaust")])
  workspace
}

test "a fork begins as its parent was, with its own changes" {
  var workspace = family()
  _ = workspace.change("propped", [:close("door")])
  parts = workspace.get("both").building.parts
  expect parts.openings[0].is_open and not parts.fans[2].is_running
  expect workspace.get("propped").building.parts.value == suite()
}

test "a released scenario's forks pass to its parent, and not to the next user of its name" {
  var workspace = family()
  workspace.release("propped")
  expect workspace.get("propped") fails :not_found(_)
  expect workspace.fork("propped", "both", []) == 5
  expect workspace.get("both").parent == "base"

  workspace.release("base")
  expect workspace.get("both").parent is none
}

fn Workspace.pretend_to_solve(edit self, name: Name) {
  @keep_solution(name, LastSolution {
    revision: @get(name).revision,
    rooms: Frozen.of(List<Room>()),
  })
}

fn Workspace.source_for(self, name: Name) -> Name? { @start_for(name)?.scenario }

test "a solve starts from the nearest solution, and never from a sibling's or a fork's" {
  var workspace = family()
  workspace.pretend_to_solve("outage")
  expect workspace.source_for("base") is none and workspace.source_for("both") is none

  for name in ["base", "propped", "both"] {
    workspace.pretend_to_solve(name)
    expect workspace.source_for("both") == name
  }
}

test "after a change, a parent's solution comes before the scenario's own old one" {
  var workspace = family()
  workspace.pretend_to_solve("outage")
  _ = workspace.change("outage", [:start("exhaust")])
  expect workspace.source_for("outage") == "outage"

  workspace.pretend_to_solve("base")
  expect workspace.source_for("outage") == "base"
}

test "a solution stays current only through a put that alters nothing but min_drops" {
  door = Opening { ..suite().openings[0], min_drop: 2.5 }
  (set, wider) =
    (Change.put_opening(door), Change.put_opening(Opening { ..door, coefficient: 21.0 }))
  histories: List<(List<List<Change>>, Name)> = [
    ([[set]], "outage"),
    ([[set], [set]], "outage"),
    ([[wider]], "base"),
    ([[set, :start("exhaust")]], "base"),
    ([[set, :add_room("store")]], "base"),
    ([[set, :remove_opening("window")]], "base"),
    ([[:put_opening(Opening { ..door, name: "hatch" })]], "base"),
    ([[:start("exhaust")], [set]], "base"),
    ([[]], "base"),
  ]

  for (history, source) in histories {
    var workspace = family()
    for name in ["base", "outage"] { workspace.pretend_to_solve(name) }
    for changes in history { _ = workspace.change("outage", changes) }
    expect workspace.source_for("outage") == source
  }
}

test "releasing a scenario leaves its forks their solutions" {
  var workspace = family()
  for name in ["base", "propped", "both"] { workspace.pretend_to_solve(name) }
  workspace.release("propped")
  expect workspace.source_for("both") == "both" and workspace.source_for("outage") == "base"
}

test "a full workspace refuses to grow, until something is released" {
  var workspace = Workspace()
  rooms = List<Name>.filled_by(4_000, i => "room-{i}")
  _ = workspace.create("0", Building(Description { rooms }))
  for i in 1..2_000_000 / rooms.size { _ = workspace.fork("{i}", "0", []) }
  expect workspace.fork("extra", "0", []) fails :full(_)
  expect workspace.change("1", [:add_room("annex")]) fails :full(_)
  _ = workspace.change("1", [:remove_room("room-0"), :add_room("annex")])

  workspace.release("2")
  _ = workspace.fork("extra", "0", [])
}

test "the rooms of an old solution count toward the limit until it's replaced" {
  var workspace = Workspace()
  rooms = List<Name>.filled_by(4_000, i => "room-{i}")
  revision = workspace.create("0", Building(Description { rooms }))
  for i in 1..2_000_000 / rooms.size { _ = workspace.fork("{i}", "0", []) }
  solved = Frozen.of(rooms.map(name => Room { name, pressure: 0.0 }))
  workspace.keep_solution("0", LastSolution { revision, rooms: solved })
  _ = workspace.change("0", [:remove_room("room-0")])
  expect workspace.change("1", [:add_room("annex")]) fails :full(_)

  workspace.pretend_to_solve("0")
  _ = workspace.change("1", [:add_room("annex")])
}
