import server/scenarios { wait, write_bytes }

with scenarios

// Simulated work takes no time, so this server's workers don't begin for nine hours.
fn slow_main() -> u8 {
  has_listened = listener.serve(
    "127.0.0.1",
    8090,
    options,
    _ => {},
    connection => {
      with Jobs = Board() {
        tasks.cancel_when(
          () => converse(edit connection),
          () => {
            if tasks.sleep(9h) is :woke { jobs.work() }
          },
        )
      }
    },
    send_goodbye,
  )
  if has_listened { 0 } else { 1 }
}

test "a silent client isn't dropped during a study that takes over eight hours" {
  scenarios.run(slow_main, () => {
    _ = write_bytes(
      "ann",
      `{"id":1,"op":"create","scenario":"b","building":{"rooms":[]}}` + "\n",
      1s,
    )
    _ = write_bytes("ann", `{"id":2,"op":"study","scenario":"b"}` + "\n", 1s)
    wait(9h)
    expect write_bytes("ann", "", 1s).bytes().contains(`{"type":"study","id":2,`)
  })
}

test "a client that waited for a study has a minute from its last reply" {
  is_silent = each(false, true)
  create = `{"id":1,"op":"create","scenario":"b","building":{"rooms":[]}}` + "\n"
  scenarios.run(slow_main, () => {
    _ = write_bytes("ann", create + `{"id":2,"op":"study","scenario":"b"}` + "\n", 1s)
    _ = write_bytes("ann", `{"id":3,"op":"release","scenario":"b"}` + "\n", 1s)
    wait(9h + 5s)
    last = write_bytes("ann", "", 1s)
    expect last.bytes().contains(`{"type":"study","id":2,`) and not last.is_closed()
    if is_silent {
      wait(56s)
      expect write_bytes("ann", "", 1s).bytes() == `{"type":"goodbye","reason":"idle"}` + "\n"
    } else {
      expect write_bytes("ann", create, 1s).bytes().starts_with(`{"type":"ok","id":1,`)
    }
  })
}
