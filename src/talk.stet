// Handles one connection: it reads each request, carries it out, and sends the reply.
import format { Flat }
import net
import tasks
import server/listener
import ./building { Building }
import ./protocol { Described, Done, Goodbye, Progress, Reply, Request, Solved }
import ./refusal { Refusal }
import ./solve { Problem, solve }
import ./workspace { LastSolution, Workspace }

const max_line_size = 16 << 20  // The largest building takes about half of this.

pub const options: listener.Options = listener.Options {
  read_timeout: 60s,
  shutdown_timeout: 4s,
  files_per_connection: 0,
  memory_per_connection: 16 << 20,
  limits: tasks.Limits { cpu: :per_slice(10s), memory: 1 << 30 },
}

pub fn handle_connection(edit connection: listener.Connection) {
  var workspace = Workspace()
  loop {
    connection.mark_idle()  // A shutdown doesn't wait for a connection that is between requests.
    line = connection.read_line(max_line_size)

    // The client may be speaking some other protocol, so its later lines mustn't be run.
    id = protocol.id_of(line) else return connection.send(goodbye("not_a_request"))
    reply = respond(edit connection, edit workspace, protocol.parse(line)) catch Refusal(e) {
      protocol.refused(id, e)
    }

    connection.send(reply.line())
  }
}

fn respond(
  edit connection: listener.Connection,
  edit workspace: Workspace,
  take request: Request,
) -> Reply {
  match take request {
    :create(call) => {
      revision = workspace.create(call.scenario, Building(call.building))
      :ok(Done { id: call.id, revision })
    }
    :fork(call) => {
      revision = workspace.fork(call.scenario, call.parent, call.changes)
      :ok(Done { id: call.id, revision })
    }
    :change(call) => {
      revision = workspace.change(call.scenario, call.changes)
      :ok(Done { id: call.id, revision })
    }
    :solve(call) => {
      scenario = copy workspace.get(call.scenario)
      start = workspace.start_for(call.scenario)
      problem = Problem {
        building: scenario.building,
        start: start?.rooms,
        tolerance: call.tolerance,
        max_iterations: call.max_iterations,
      }

      outcome = solve(problem, (iteration, imbalance) => {
        connection.send(Reply.progress(Progress { id: call.id, iteration, imbalance }).line())
        connection.flush()
      }) else fail listener.EndReason.aborted

      if outcome.report.solution is some(found) {
        workspace.keep_solution(call.scenario, LastSolution {
          revision: scenario.revision,
          rooms: Frozen.of(found.rooms),
        })
      }

      :result(Solved {
        id: call.id,
        scenario: call.scenario,
        revision: scenario.revision,
        started_from: start?.scenario,
        iterations: outcome.iterations,
        imbalance: outcome.imbalance,
        report: Flat(outcome.report),
      })
    }
    :release(call) => {
      workspace.release(call.scenario)
      :ok(Done { id: call.id })
    }
    :describe(call) => {
      scenario = workspace.get(call.scenario)
      :scenario(Described {
        id: call.id,
        scenario: call.scenario,
        revision: scenario.revision,
        parent: scenario.parent,
        building: scenario.building.parts.value,
      })
    }
  }
}

fn goodbye(reason: Str) -> Text { Reply.goodbye(Goodbye { reason }).line() }

// The listener calls this whenever a connection ends, unless handle_connection returned normally.
pub fn send_goodbye(socket: net.Conn, reason: listener.EndReason) {
  word = match reason {
    :full => "full"
    :idle => "idle"
    :too_long => "too_long"
    :draining => "shutting_down"
    :stopped(_) | :closed | :aborted => return
  }

  _ = Net.write(socket, goodbye(word))
}
