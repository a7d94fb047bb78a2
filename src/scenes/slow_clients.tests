// Clients that fall behind in reading, so that their jobs are still unfinished when they act.
import net
import random
import streams
import tasks
import server/scenarios { checkpoint, send_sigterm, wait }
import ../building { Description }
import ../main { with_server }
import ../protocol { Cancel, Done, Goodbye, Refused, Reply, Request, Target }
import ../samples { case_of, one_lab, suite }
import ./client { change, create, describe, fork, lines_of, next_reply, read_to_end, solve, study }

with scenarios

// Its result is too long for the network to hold, so the server has to wait for the client to read.
fn wing() -> Description {
  var building = suite()
  for i in 0..1_000 { building.rooms.push("store-{i}".pad_end(64, 'x')) }
  building
}

// Unlike a named connection, this client reads nothing until it's told to. It asks for solves with
// the ids 1 to 40, and leaves the server waiting to send their results.
fn client_that_is_behind() -> net.Conn {
  client = net.connect("127.0.0.1", 8090)
  client.add(lines_of([create(0, "wing", wing())]))
  client.add(lines_of(List.filled_by(40, i => solve(i + 1, "wing"))))
  wait(1s)
  client
}

// Its 1,001 cases are more than the network holds.
fn long_study(id: Int) -> Request {
  study(id, "b", List.filled_by(1_000, i => case_of("{i}".pad_end(64, '"'), [])))
}

fn client_in_a_study() -> net.Conn {
  client = net.connect("127.0.0.1", 8090)
  client.add(lines_of([create(1, "b", Description { rooms: [] }), long_study(2)]))
  wait(1s)
  client
}

fn count_results(replies: [Reply]) -> Int { replies.count(reply => reply is :result(_)) }

// Sends a request, which has to have the id 41, and reads as far as its reply.
fn results_before_reply(client: net.Conn, edit lines: streams.LineReader, request: Request) -> Int {
  client.add(lines_of([request]))
  wait(10ms)  // It takes time to arrive, whereas a simulated solve takes none.
  var replies = List<Reply>()
  loop {
    replies.push(next_reply(client, edit lines) else panic("it wasn't answered"))
    if lines.line().contains(`"id":41`) { return count_results(replies) }
  }
}

test "a solve can be canceled while earlier ones keep a slow client busy" {
  with_server(() => {
    client = client_that_is_behind()
    client.add(lines_of([:cancel(Cancel { id: 41, solve: 40 })]))
    Net.shutdown(client)
    replies = read_to_end(client)
    expect count_results(replies) == 39
  })
}

test "any request, at any point in a sweep, waits only for results on their way" (seed: u32) {
  with_server(() => {
    var rng = random.new(seed), lines = streams.LineReader.new(1 << 20)
    client = client_that_is_behind()

    // Requests are taken in order, so once this is answered, none of the solves is still ahead.
    expect results_before_reply(client, edit lines, describe(41, "missing")) <= 20
    for _ in 0..rng.below(40) { _ = next_reply(client, edit lines) }

    requests: List<Request> = [
      create(41, "other", suite()),
      fork(41, "other", "wing", []),
      describe(41, "wing"),
      change(41, "wing", [:open("door")]),
      :cancel(Cancel { id: 41, solve: rng.between(1, 40) }),
      :release(Target { id: 41, scenario: "wing" }),
    ]

    // The client's buffer, the network and the server's write can each hold part of a result.
    expect results_before_reply(client, edit lines, requests[rng.below(requests.size)]) <= 3
  })
}

test "a client may leave its replies unread for a minute, and then it's dropped" {
  with_server(() => {
    (prompt, late) = (client_that_is_behind(), client_that_is_behind())
    Net.shutdown(prompt)
    wait(50s)
    expect count_results(read_to_end(prompt)) == 40
    wait(30s)
    expect read_to_end(late) fails _
  })
}

test "a client that's reading hears of a shutdown, whatever it's doing with its sending side" {
  (unfinished_line, has_closed) = (each("", `{"id":`), each(false, true))
  with_server(() => {
    client = client_that_is_behind()
    client.add(unfinished_line)
    if has_closed { Net.shutdown(client) }

    since = checkpoint()
    (_, replies) = tasks.all(send_sigterm, () => {
      _ = tasks.sleep(100ms)
      read_to_end(client)
    })

    expect replies is [.., :goodbye(Goodbye { reason: "shutting_down" })]
    expect since.exit_codes() == [0]

    // A shutdown waits only for a request that may still be on its way.
    expect (count_results(replies) == 40) == (unfinished_line != "" and not has_closed)
  })
}

test "a study holds its id until it's canceled, and then nothing more comes under it" {
  with_server(() => {
    client = client_in_a_study()
    client.add(lines_of([solve(2, "b"), :cancel(Cancel { id: 3, solve: 2 })]))
    Net.shutdown(client)
    replies = read_to_end(client)
    expect replies.any(reply => reply is :error(Refused { id: 2, code: "exists", .. }))
    expect replies is [.., :error(Refused { id: 2, code: "canceled", .. }), :ok(Done { id: 3, .. })]
  })
}

test "a study is finished though its scenario is released and its client stops sending" {
  with_server(() => {
    client = client_in_a_study()
    client.add(lines_of([:release(Target { id: 3, scenario: "b" })]))
    Net.shutdown(client)
    replies = read_to_end(client)
    expect replies.has(:ok(Done { id: 3 })) and replies.count(reply => reply is :case(_)) == 1_001
    expect replies is [.., :study(studied)] and studied.counts.passed == 1_001
  })
}

test "a shutdown doesn't wait for a study" {
  has_closed = each(false, true)
  with_server(() => {
    client = client_in_a_study()
    if has_closed { Net.shutdown(client) }
    (_, replies) = tasks.all(send_sigterm, () => {
      _ = tasks.sleep(100ms)
      read_to_end(client)
    })

    expect replies is [.., :case(_), :goodbye(Goodbye { reason: "shutting_down" })]
  })
}

test "studies that always have a case to send hold up no request, solve or shutdown" {
  with_server(() => {
    client = net.connect("127.0.0.1", 8090)
    client.add(lines_of([create(1, "b", one_lab()), long_study(2), long_study(3), long_study(4)]))
    wait(1s)
    client.add(lines_of([solve(5, "b")]))
    wait(10ms)

    var lines = streams.LineReader.new(1 << 20)
    while next_reply(client, edit lines) is some(:ok(_) | :case(_) | :progress(_)) {}
    expect lines.line().starts_with(`{"type":"result","id":5,`)

    wait(1s)
    _ = tasks.all(() => {
      _ = tasks.sleep(100ms)
      while next_reply(client, edit lines) is some(:case(_)) {}
    }, send_sigterm)

    expect lines.line().contains("shutting_down")
  })
}
