// Creating, naming and releasing designs.
import server/scenarios
import ../main { ask, send, with_server }
import ../samples { singlet }
import ../wire { code, create, focus, kind, release }

test "a handle can be released once, and is never given out again" with scenarios {
  with_server(() => {
    expect ask("a", create(singlet())) == `{"type":"created","id":1,"design":1}`
    expect ask("a", release(1)) == `{"type":"released","id":2,"design":1}`
    expect ask("a", create(singlet())) == `{"type":"created","id":1,"design":2}`
    expect ask("a", release(1)).starts_with(`{"type":"error","id":2,"code":"no_such_design"`)
  })
}

test "focus answers for the design that a handle names" with scenarios {
  with_server(() => {
    _ = send("a", [create(singlet()), create(samples.window())])
    expect ask("a", focus(1))
      == `{"type":"focus","id":3,"focal_length":100,"back_focus":98,"stop":0,"f_number":10}`
    expect ask("a", focus(2).set("id", 4)) == `{"type":"afocal","id":4}`

    _ = ask("a", release(1))
    expect code(ask("a", focus(1))) == "no_such_design"
  })
}

test "a client can't release another's design" with scenarios {
  with_server(() => {
    _ = ask("a", create(singlet()))
    expect code(ask("b", release(1))) == "no_such_design"
    expect kind(ask("a", release(1))) == "released"
  })
}

test "a connection holds 256 designs, and a release makes room" with scenarios {
  with_server(() => {
    replies = send("a", List.filled(257, create(samples.rod())))
    expect replies[255] == `{"type":"created","id":1,"design":256}`
    expect replies[256].contains(`"code":"too_many_designs"`)
    _ = ask("a", release(1))
    expect ask("a", create(samples.rod())) == `{"type":"created","id":1,"design":257}`
  })
}
