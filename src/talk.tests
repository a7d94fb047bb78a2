import server/scenarios { wait, write_bytes }

with scenarios

const create: Text = `{"id":1,"op":"create","scenario":"b","building":{"rooms":[]}}` + "\n"
const idle_goodbye: Text = `{"type":"goodbye","reason":"idle"}` + "\n"

// Simulated work takes no time, so this server's workers don't begin until `delay` after a
// client has connected.
fn slow_main(delay: Duration) -> u8 {
  has_listened = listener.serve(
    "127.0.0.1",
    8090,
    options,
    _ => {},
    connection => {
      with Jobs = Board() {
        tasks.cancel_when(
          () => converse(edit connection),
          () => {
            if tasks.sleep(delay) is :woke { jobs.work() }
          },
        )
      }
    },
    send_goodbye,
  )
  if has_listened { 0 } else { 1 }
}

test "a silent client isn't dropped during a study that takes over eight hours" {
  scenarios.run(
    () => slow_main(9h),
    () => {
      _ = write_bytes("ann", create, 1s)
      _ = write_bytes("ann", `{"id":2,"op":"study","scenario":"b"}` + "\n", 1s)
      wait(9h)
      expect write_bytes("ann", "", 1s).bytes().contains(`{"type":"study","id":2,`)
    },
  )
}

test "a client that waited for a study has a minute from its last reply" {
  is_silent = each(false, true)
  scenarios.run(
    () => slow_main(9h),
    () => {
      _ = write_bytes("ann", create + `{"id":2,"op":"study","scenario":"b"}` + "\n", 1s)
      _ = write_bytes("ann", `{"id":3,"op":"release","scenario":"b"}` + "\n", 1s)
      wait(9h + 5s)
      last = write_bytes("ann", "", 1s)
      expect last.bytes().contains(`{"type":"study","id":2,`) and not last.is_closed()
      if is_silent {
        wait(56s)
        expect write_bytes("ann", "", 1s).bytes() == idle_goodbye
      } else {
        expect write_bytes("ann", create, 1s).bytes().starts_with(`{"type":"ok","id":1,`)
      }
    },
  )
}

fn expect_dropped_at(due: MonotonicTime) {
  wait(due - Clock.monotonic() - 3s)
  expect not write_bytes("ann", "", 1s).is_closed()
  wait(5s)
  expect write_bytes("ann", "", 1s).bytes() == idle_goodbye
}

test "silence counts from the last input or the latest job's last reply, whichever is later" {
  job = each(
    `"op":"solve"`,
    `"op":"study"`,
    `"op":"study","cases":[{"name":"refused","changes":[{"stop":"missing"}]}]`,
  )
  (delay, keeps_scenario, speaks_later) = (each(30s, 9h), each(false, true), each(false, true))
  scenarios.run(
    () => slow_main(delay),
    () => {
      var silent_since = Clock.monotonic() + delay
      _ = write_bytes("ann", create + `{"id":2,"scenario":"b",` + job + "}\n", 1s)
      if not keeps_scenario {
        _ = write_bytes("ann", `{"id":3,"op":"release","scenario":"b"}` + "\n", 1s)
      }

      if speaks_later {
        wait(delay + 40s)
        silent_since = Clock.monotonic()
        _ = write_bytes("ann", `{"id":4,"op":"describe","scenario":"b"}` + "\n", 1s)
      }

      expect_dropped_at(silent_since + if keeps_scenario { 8h } else { 1m })
    },
  )
}

test "an unfinished line has a minute, whether a study ends before, during or after that" {
  delay = each(5s, 40s, 9h)
  scenarios.run(
    () => slow_main(delay),
    () => {
      _ = write_bytes("ann", create + `{"id":2,"op":"study","scenario":"b"}` + "\n", 1s)
      wait(10s)
      due = Clock.monotonic() + 1m
      _ = write_bytes("ann", `{"id":`, 1s)
      expect_dropped_at(due)
    },
  )
}
