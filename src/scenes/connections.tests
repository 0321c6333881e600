// Clients that are silent or don't read, and shutting down.
import server/scenarios { checkpoint, send_sigterm, wait, write_bytes }
import ../main { ask, send, with_server }
import ../samples { singlet, snug_singlet }
import ../wire { create, kind, release, study }

test "a silent client is only dropped if it has never made a handle" with scenarios {
  with_server(() => {
    _ = ask("a", create(singlet()))
    _ = ask("b", release(1))
    wait(5m)
    expect send("b", [])[0].contains(`"code":"idle"`)
    expect kind(ask("a", release(1))) == "released"
  })
}

test "a shutdown doesn't wait for an idle client" with scenarios {
  with_server(() => {
    _ = ask("a", create(singlet()))
    since = checkpoint()
    send_sigterm()
    expect since.exit_codes() == [0]
    elapsed_ms = checkpoint().at - since.at
    expect elapsed_ms < 1000
  })
}

test "a client that doesn't read holds up neither other clients nor a shutdown" with scenarios {
  with_server(() => {
    _ = ask("a", create(snug_singlet()))
    _ = write_bytes("a", study(1, trials: 10_000_000).sloppy().set("report_every", 1).line(), 0s)
    expect send("b", [create(snug_singlet()), study(1, trials: 3).sloppy()]).map(kind).last()
      == "finished"

    since = checkpoint()
    send_sigterm()
    expect since.exit_codes() == [0]
  })
}
