import json
import ./samples { suite }

fn refusal_after(spoil: fn(edit Description)) -> Refusal? {
  var parts = suite()
  spoil(edit parts)
  _ = Building(parts) catch e { return e }
  none
}

test "a description that makes no sense is refused, with the reason" {
  expect refusal_after(_ => {}) is none
  expect refusal_after(parts => parts.rooms.push("lab"))
    == :invalid("there is already a place named lab")
  expect refusal_after(parts => parts.rooms.push("outside"))
    == :invalid("there is already a place named outside")
  expect refusal_after(parts => parts.fans[0].name = "door")
    == :invalid("two openings or fans are named door")
  expect refusal_after(parts => parts.fans[2].to = "roof")
    == :invalid("exhaust leads to roof, which isn't a room")
  expect refusal_after(parts => parts.openings[0].from = "lab")
    == :invalid("door leads from lab to itself")
  expect refusal_after(parts => parts.openings[2].is_open = true)
    == :invalid("window can't be open, as it has no open_coefficient")
}

test "a min_drop needs a required direction, even on a door that's open" {
  door = Opening { ..suite().openings[0], is_open: each(false, true), min_drop: 2.5 }
  expect refusal_after(parts => parts.openings[0] = door) is none
  expect refusal_after(parts => parts.openings[0] = Opening { ..door, required: none })
    == :invalid("door can't have a min_drop, as it has no required direction")
}

test "a building can be as large as the limits, and no larger" {
  var parts = suite()
  for i in parts.rooms.size..5_000 { parts.rooms.push("room-{i}") }
  for i in parts.openings.size + parts.fans.size..20_000 {
    parts.fans.push(Fan { name: "fan-{i}", from: "outside", to: "lab", flow: 1.0 })
  }

  _ = Building(parts)
  expect Building(Description { ..parts, rooms: parts.rooms + ["extra"] }) fails :too_large(_)
  parts.fans.push(Fan { name: "extra", from: "outside", to: "lab", flow: 1.0 })
  expect Building(parts) fails :too_large(_)
}

test "a name has 1 to 64 bytes, and no control characters" {
  expect is_name(each("a", "Süd lab ~2", "\u{a0}", "é".repeat(32)))
  expect not is_name(each("", "é".repeat(32) + "a"))
  expect not is_name(each("a\n", "a\u{1f}", "a\u{7f}", "a\u{80}", "a\u{9f}"))
}

test "both ends of every opening and fan have to be places" {
  (i, unknown) = (each(0..3), Name("roof"))
  expect refusal_after(parts => parts.openings[i].from = unknown) is some(:invalid(_))
  expect refusal_after(parts => parts.openings[i].to = unknown) is some(:invalid(_))
  expect refusal_after(parts => parts.fans[i].from = unknown) is some(:invalid(_))
  expect refusal_after(parts => parts.fans[i].to = unknown) is some(:invalid(_))
}

// Outside these, a flow could fall as its drop rises, and then there may be no one right answer.
test "each number is read over just the range that README.md gives it" {
  for (list, fields, low, high) in [
    ("openings", `"coefficient":`, 0.001, 100_000.0),
    ("openings", `"coefficient":1,"exponent":`, 0.5, 1.0),
    ("openings", `"coefficient":1,"open_coefficient":`, 0.001, 100_000.0),
    ("openings", `"coefficient":1,"required":"forward","min_drop":`, 0.001, 1_000.0),
    ("fans", `"flow":`, 0.001, 100_000.0),
    ("fans", `"flow":1,"stall_pressure":`, 1.0, 100_000.0),
  ] {
    for number in [-low, 0.999 * low, low, high, 1.001 * high] {
      link = `{"name":"link","from":"lab","to":"outside",` + "{fields}{number}" + `}`
      text = `{"rooms":["lab"],"` + list + `":[` + link + `]}`
      expect (json.try_decode<Description>(text) is not none) == (low <= number <= high)
    }
  }
}
