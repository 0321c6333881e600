// Handles one connection: it answers each call, and meanwhile runs the connection's studies.
//
// Only this task touches the session or the socket. A helper thread works on a copy of one study at
// a time, so a client that stops reading just pauses its own studies.
import net
import tasks
import server/listener
import ./calls
import ./protocol { Code, Refusal, Response }
import ./session { Job, Session }
import ./study { Study }

const max_line_size = 64 << 10
const work_per_batch = 200_000  // This many rays through one surface take a few milliseconds.

pub const options: listener.Options = listener.Options {
  shutdown_timeout: 4s,
  read_timeout: 60s,
  limits: tasks.Limits { cpu: :per_slice(10s), memory: 32 << 20 },
  files_per_connection: 0,
  memory_per_connection: 8 << 20,
}

data NotACall {}

pub fn handle_connection(edit connection: listener.Connection) {
  serve(edit connection) catch NotACall(_) {
    // This closes the connection, since the client may be speaking some other protocol.
    connection.send(last_words(:not_a_call, "a call is a JSON object with an integer id"))
  }
}

fn serve(edit connection: listener.Connection) {
  var session = Session.new()
  batch_ended = tasks.Notify.new()
  loop {
    (number, job) = session.next_turn() else {
      connection.mark_idle()  // A shutdown doesn't wait for a connection that is between calls.
      line = connection.read_line(max_line_size)
      answer(edit connection, edit session, line)
      continue
    }

    (input, study) = answer_during_batch(edit connection, edit session, job.study, batch_ended)
    end_turn(edit connection, edit session, number, Job { ..job, study })
    if input is :ended { return finish_studies(edit connection, edit session) }
  }
}

fn run_batch(study: Study) -> Study {
  claim if succeeds { result.continues(study) }

  calls.compute(() => study.advanced(work_per_batch))
}

fn end_turn(
  edit connection: listener.Connection,
  edit session: Session,
  number: Int,
  take job: Job,
) {
  proved require if session.jobs.get(number) is some(held) {
    job.call_id == held.call_id and job.study.continues(held.study)
  }

  reply = session.end_turn(number, take job.study) else return
  connection.send(Response(job.call_id, reply).line())
}

// A client that has closed its sending side may still be reading, as a script that pipes in its
// calls is, or it may have gone. Only a write can tell, so this writes at least once a second.
fn finish_studies(edit connection: listener.Connection, edit session: Session) {
  var last_heartbeat = Clock.monotonic()
  while session.next_turn() is some((number, job)) {
    connection.flush()
    connection.mark_idle()

    // It's a read that reports a shutdown, and there are no more reads.
    if listener.is_draining() { fail listener.EndReason.draining }

    study = run_batch(job.study)
    end_turn(edit connection, edit session, number, Job { ..job, study })
    if Clock.monotonic() - last_heartbeat >= 1s {
      connection.send(Response(none, :working).line())
      last_heartbeat = Clock.monotonic()
    }
  }
}

shared port Batch = BatchState { end, has_ended }

type BatchState { ended: tasks.Notify, is_over: Bool = false }

fn BatchState.end(edit self) {
  @is_over = true
  @ended.wake_all()
}

fn BatchState.has_ended(self) -> Bool { @is_over }

type Input = open | ended

// Answers calls until the study's next batch is done, and returns the study as it is then.
fn answer_during_batch(
  edit connection: listener.Connection,
  edit session: Session,
  study: Study,
  ended: tasks.Notify,
) -> (Input, Study) {
  claim if succeeds { result.1.continues(study) }
  claim session.has_altered_no_study_since(old session)

  with Batch = BatchState { ended } {
    tasks.all(
      () => {
        while not Batch.has_ended() {
          connection.mark_idle()
          line = connection.read_line_or(
            max_line_size,
            ended,
            () => Batch.has_ended(),
          ) catch :closed {
            return Input.ended
          }

          answer(edit connection, edit session, line else break)
        }

        Input.open
      },
      () => {
        advanced = run_batch(study)
        Batch.end()
        advanced
      },
    )
  }
}

fn answer(edit connection: listener.Connection, edit session: Session, line: [u8]) {
  claim session.has_altered_no_study_since(old session)

  id = protocol.read_id(line) else fail NotACall {}
  responses = {
    call = protocol.read_call(line)

    // Replies are held back while more calls are waiting, but shouldn't wait for rays to be traced.
    if call is :blur(_) | :study(_) { connection.flush() }
    calls.run(edit session, id, call)
  } catch Refusal(refusal) {
    [Response(id, :error(refusal))]
  }

  for response in responses { connection.send(response.line()) }

  // Handles end with their connection, so an engineer who has made one may think for as long as
  // they like. TCP keepalive drops a client that has vanished.
  if session.last_handle > 0 { connection.idle_timeout = forever }
}

// The listener calls this whenever a connection ends, unless handle_connection returned normally.
pub fn send_goodbye(socket: net.Conn, reason: listener.EndReason) {
  line = match reason {
    :full => last_words(:server_full, "the server has no room for this connection")
    :draining => last_words(:shutting_down, "the server is shutting down")
    :idle => last_words(:idle, "the connection was silent for too long")
    :too_long => last_words(:line_too_long, "a line can have {max_line_size} bytes")
    :stopped(_) | :closed | :aborted => return
  }

  _ = Net.write(socket, line)
}

fn last_words(code: Code, message: Str) -> Text {
  Response(none, :error(Refusal { code, message })).line()
}
