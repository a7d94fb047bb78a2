import ./building { Description }
import ./samples { case_of, suite }

fn names_for(parts: Description, given: List<ListedCase>?) -> List<Text> {
  Cases(given).for_building(Building(parts)).map(case => case.name())
}

test "by default each running fan is stopped, and then each shut door is opened" {
  var parts = suite()
  expect names_for(parts, none)
    == ["as is", "stop corridor-supply", "stop lab-supply", "stop exhaust", "open door"]

  parts.fans[1].is_running = false
  parts.openings[0].is_open = true
  expect names_for(parts, none) == ["as is", "stop corridor-supply", "stop exhaust"]
  expect names_for(Description { rooms: [] }, none) == ["as is"]
}

test "a default case's name may be over 64 bytes" {
  var parts = suite()
  parts.fans[0].name = "x".repeat(64)
  expect names_for(parts, none)[1] == "stop " + "x".repeat(64)
}

test "a list replaces the defaults" {
  expect names_for(suite(), [case_of("b", []), case_of("a", [])]) == ["as is", "b", "a"]
}

test "a list has 1 to 1,000 cases, each with a name of its own" {
  many = List.filled_by(1_001, i => case_of("{i}", []))
  expect names_for(suite(), copy many[..1_000]).size == 1_001
  expect Cases(many) fails :too_large(_)
  expect Cases(some([])) fails :invalid(_)
  expect Cases([many[0], many[1], many[0]]) fails :invalid(_)
  expect Cases([case_of("as is", [])]) fails :invalid(_)
}

test "changes that a fork would refuse are refused with its code, and the case's name" {
  for (changes, code) in [
    (`[{"stop":"exhuast"}]`, "not_found"),
    (`[{"open":"window"}]`, "invalid"),
    (`[{"remove_room":"lab"}]`, "invalid"),
    (`[{"halt":"exhaust"}]`, "invalid"),
    (`[{"put_fan":{"name":"hood","from":"lab","to":"outside","flow":-1}}]`, "invalid"),
    (`[{"put_fan":{"name":"hood","from":"lab","to":"outside","flow":1,"stal":9}}]`, "invalid"),
    ("null", "invalid"),
    (json.encode(List.filled(1_001, Change.open("door"))), "too_large"),
  ] {
    case =
      Case.listed(ListedCase { name: "typo", changes: Frozen.of(json.decode<RawJson>(changes)) })
    expect case.applied_to(Building(suite())) fails refusal
      and refusal.code_and_message().0 == code
      and refusal.code_and_message().1.starts_with("in the case typo, ")
  }
}
