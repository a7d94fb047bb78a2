test "each refusal is sent with the code that README.md gives it" {
  for (refusal, code) in [
    (Refusal.invalid("why"), "invalid"),
    (Refusal.not_found("why"), "not_found"),
    (Refusal.exists("why"), "exists"),
    (Refusal.too_large("why"), "too_large"),
    (Refusal.full("why"), "full"),
    (Refusal.busy("why"), "busy"),
    (Refusal.canceled("why"), "canceled"),
    (Refusal.stopped("why"), "stopped"),
  ] {
    expect refused(7, refusal) == :error(Refused { id: 7, code, message: "why" })
  }
}

test "a solve has a tolerance of 0.001 and 50 iterations by default" {
  expect parse(`{"id":1,"op":"solve","scenario":"base"}`)
    == :solve(Solve { id: 1, scenario: "base", tolerance: 0.001, max_iterations: 50 })
}

test "a study has the default cases, and a solve's defaults" {
  expect parse(`{"id":1,"op":"study","scenario":"base"}`) is :study(call)
    and call.cases is none
    and call.tolerance == 0.001
    and call.max_iterations == 50
}

test "a malformed study is refused" {
  field = each(
    `"cases":[{"name":"a"}]`,
    `"cases":[{"changes":[]}]`,
    `"cases":[{"name":"","changes":[]}]`,
    `"cases":[{"name":"a","changes":[],"tolerance":1}]`,
    `"case":[]`,
    `"tolerance":0`,
    `"max_iterations":201`,
  )
  expect parse(`{"id":1,"op":"study","scenario":"base",` + field + "}") fails :invalid(_)
}
