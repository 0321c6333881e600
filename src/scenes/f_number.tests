// What `set_f_number` replies, and what it does to the handles.
import json
import server/scenarios
import ../main { ask, send, with_server }
import ../samples { singlet, snug_singlet }
import ../wire {
  bare_call, blur, code, create, float, focus, kind, number, release, replies_to, set_f_number,
  study,
}

// Returns the f-number that an `out_of_reach` ends with.
fn nearest(line: Str) -> F64 {
  expect code(line) == "out_of_reach"
  json.parse(line).at("message").text().words().last()?.to_float() else panic("it gives no number")
}

test "setting an f-number gives a new handle, and the old one keeps its design" with scenarios {
  with_server(() => {
    _ = ask("a", create(singlet()))
    expect ask("a", set_f_number(1, 20.0))
      == `{"type":"f_number_set","id":8,"design":2,"stop":0,"opening":5}`
    expect float(ask("a", focus(1)), "f_number") == 10.0

    _ = ask("a", release(1))
    expect ask("a", focus(2))
      == `{"type":"focus","id":3,"focal_length":100,"back_focus":98,"stop":0,"f_number":20}`
    measured = json.parse(ask("a", blur(2)))
    expect measured.at("light_by_angle").items().list()[0].float().is_near(19.635, 0.0005)
  })
}

test "setting the f-number that a design has already gives a new handle too" with scenarios {
  with_server(() => {
    _ = ask("a", create(singlet()))
    expect ask("a", set_f_number(1, 10.0))
      == `{"type":"f_number_set","id":8,"design":2,"stop":0,"opening":10}`
  })
}

test "a lens can be widened until its faces cross" with scenarios {
  with_server(() => {
    // They meet at a diameter of 34.
    _ = ask("a", create(samples.from_radii([(50.0, 3.0, 10.0, 1.5), (0.0, 98.0, 40.0, 1.0)])))
    expect ask("a", set_f_number(1, 2.5))
      == `{"type":"f_number_set","id":8,"design":2,"stop":0,"opening":40}`
  })
}

test "an f-number out of reach changes nothing, and the nearest can be asked for" with scenarios {
  with_server(() => {
    _ = ask("a", create(singlet()))
    expect float(ask("a", set_f_number(1, 9.0)), "opening").is_near(11.1111, 0.00005)
    fastest = nearest(ask("a", set_f_number(2, 8.0)))
    expect fastest.is_near(8.909, 0.0005)
    expect ask("a", set_f_number(2, 200_000.0))
      == `{"type":"error","id":8,"code":"out_of_reach",`
        + `"message":"the nearest f-number that the stop can reach is 100000"}`
    expect float(ask("a", focus(2)), "f_number").is_near(9.0, 9e-9)
    expect number(ask("a", set_f_number(2, fastest)), "design") == 3
  })
}

test "setting an f-number doesn't disturb a study of the old design" with scenarios {
  with_server(() => {
    alone = replies_to(5, send("alone", [create(snug_singlet()), study(1, trials: 20).sloppy()]))
    lines =
      send("a", [create(snug_singlet()), study(1, trials: 20).sloppy(), set_f_number(1, 20.0)])
    set = lines.find_where(line => kind(line) == "f_number_set") else panic("it wasn't set")
    expect set < lines.size - 5  // The study was still running.
    expect replies_to(5, lines) == alone
  })
}

test "setting an f-number is refused for the first of its faults" with scenarios {
  with_server(() => {
    _ = send("a", [create(singlet()), create(samples.window())])
    for handle in [1, 2, 999] {
      expect code(ask("a", bare_call("set_f_number", id: 8).set("design", handle))) == "bad_call"
      expect code(ask("a", set_f_number(handle, 8.0).set("stop", 0))) == "bad_call"
      for bad in ["0", "-0.0", "-8", `"8"`, "null", "true", "1e999", `"Infinity"`] {
        expect code(ask("a", set_f_number(handle, 8.0).set_json("f_number", bad))) == "bad_call"
      }
    }

    expect code(ask("a", set_f_number(999, 8.0))) == "no_such_design"
    expect code(ask("b", set_f_number(1, 20.0))) == "no_such_design"
    expect code(ask("a", set_f_number(2, 8.0))) == "no_focus"
    expect number(ask("a", set_f_number(1, 20.0)), "design") == 3
  })
}

test "setting an f-number needs room for a design, but other faults come first" with scenarios {
  with_server(() => {
    _ = send("a", List.filled(255, create(singlet())))
    _ = ask("a", create(samples.window()))
    expect code(ask("a", set_f_number(256, 20.0))) == "no_focus"
    expect code(ask("a", set_f_number(1, 8.0))) == "out_of_reach"
    expect code(ask("a", set_f_number(1, 20.0))) == "too_many_designs"
    expect float(ask("a", focus(1)), "f_number") == 10.0

    _ = ask("a", release(1))
    expect number(ask("a", set_f_number(2, 20.0)), "design") == 257
  })
}
