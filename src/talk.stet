// Handles one connection: it reads each call, runs it and sends the reply.
import cores
import net
import tasks
import server/config
import server/listener
import ./beam { Beam }
import ./paraxial
import ./protocol { Call, Code, OnDesign, Refusal, Reply }
import ./session { Session }
import ./spot

const max_line_size = 64 << 10

pub const options: listener.Options = listener.Options {
  shutdown_timeout: 4s,
  read_timeout: 60s,
  limits: tasks.Limits { cpu: :per_slice(10s), memory: 32 << 20 },
  files_per_connection: 0,
  memory_per_connection: 8 << 20,
}

pub fn handle_connection(edit connection: listener.Connection) {
  var session = Session.new()
  loop {
    connection.mark_idle()  // A shutdown doesn't wait for a connection that is between calls.
    line = connection.read_line(max_line_size)

    // Such a line closes the connection, since the client may be speaking some other protocol.
    id = protocol.read_id(line) else return connection.send(
      last_words(:not_a_call, "a call is a JSON object with an integer id")
    )

    reply: Reply = run_call(edit session, protocol.read_call(line)) catch Refusal(e) { :error(e) }
    connection.send(protocol.line(id, reply))

    // Handles end with their connection, so an engineer who has made one may think for as long as
    // they like. TCP keepalive drops a client that has vanished.
    if session.last_handle > 0 { connection.idle_timeout = forever }
  }
}

fn run_call(edit session: Session, take call: Call) -> Reply {
  match take call {
    :create(design) => {
      check_memory()
      :created(OnDesign { design: session.create(design) })
    }
    :release(target) => {
      session.release(target.design)
      :released(target)
    }
    :focus(target) => :focus(paraxial.focus(session.design(target.design)) else return :afocal)
    :blur(asked) => {
      design = session.design(asked.design)
      :blur(compute(() => spot.measure(design, Beam.new(design, asked.rays, asked.angles))))
    }
  }
}

// Traces rays on a helper thread, so that other clients aren't kept waiting.
fn compute<R: Copy + Owned>(work: pure fn() -> R) -> R fails listener.EndReason {
  cores.compute(work)
    else fail if listener.is_draining() { listener.EndReason.draining } else { :aborted }
}

fn check_memory() fails Refusal {
  if not config.has_memory_for_growth() {
    fail Refusal { code: :server_full, message: "the server is short of memory" }
  }
}

// The listener calls this whenever a connection ends, unless handle_connection returned normally.
pub fn send_goodbye(socket: net.Conn, reason: listener.EndReason) {
  line = match reason {
    :full => last_words(:server_full, "the server has no room for this connection")
    :draining => last_words(:shutting_down, "the server is shutting down")
    :idle => last_words(:idle, "the connection was silent for too long")
    :too_long => last_words(:line_too_long, "a line can have {max_line_size} bytes")
    :stopped(_) | :closed | :aborted => return
  }

  _ = Net.write(socket, line)
}

fn last_words(code: Code, message: Str) -> Text {
  protocol.line(none, :error(Refusal { code, message }))
}
