// How lines are read, and what happens to one that isn't a good call.
import server/scenarios { write_bytes }
import ../main { ask, send_text, with_server }
import ../samples { singlet }
import ../wire { TestCall, bare_call, blur, create, kind, release }

fn expect_bad_call(call: TestCall, complaint: Str) {
  reply = ask("a", call.set("id", 1))
  expect reply.starts_with(`{"type":"error","id":1,"code":"bad_call"`)
  expect reply.contains(complaint)
}

test "a bad call is told what's wrong, and the connection carries on" with scenarios {
  with_server(() => {
    bad_surfaces = [
      (`[]`, "must have 1 to 64 surfaces"),
      (`[{"curvature":0.3,"gap":3,"opening":10,"index":1.5}]`, "wider than its sphere"),
      (
        `[{"curvature":0,"gap":3,"opening":9,"index":2},`
          + `{"curvature":0,"gap":-1,"opening":9,"index":1}]`,
        `surfaces[1].gap\": must be 0 to 10000`,
      ),
      (`[{"curvature":0.02,"gap":3,"opening":10,"index":0.5}]`, "must be 1 to 5"),
      (`[{"curvature":0.02,"gap":3,"opening":10,"index":"NaN"}]`, "index"),
      (`[{"curvature":0.02,"gap":3,"opening":10,"index":1e999}]`, "index"),
      (`[{"curvature":0.02,"gap":3,"opening":10,"index":1.5,"conic":-1}]`, "conic"),
    ]
    (bare_create, flat) = (bare_call("create", id: 1), singlet().surfaces[1])
    for (surfaces, complaint) in bad_surfaces {
      expect_bad_call(bare_create.set_json("surfaces", surfaces), complaint)
    }

    expect_bad_call(
      bare_create.set("surfaces", List.filled(65, flat)),
      "must have 1 to 64 surfaces",
    )
    expect_bad_call(release(1).set("force", true), "force")
    expect_bad_call(blur(1).set("rays", 10_001), "must be 3 to 10000")
    expect_bad_call(blur(1).set_json("angles", "[]"), "must have 1 to 8 angles")
    expect_bad_call(blur(1).set("angles", [90]), "must be -89 to 89")
    for aim in ["1", `"yes"`, `"true"`, "null"] {
      expect_bad_call(blur(1).set_json("aim", aim), "aim")
    }

    expect_bad_call(bare_call("polish", id: 1), "call")

    expect ask("a", bare_create.set("surfaces", List.filled(64, flat)))
      == `{"type":"created","id":1,"design":1}`
  })
}

test "a line that isn't a call closes the connection" with scenarios {
  with_server(() => {
    reply = write_bytes("a", each("hello", `{"call":"release"}`, "") + "\n{release(1).line()}", 1s)
    expect reply.bytes().utf8_lossy().lines().size == 1
    expect reply.bytes().starts_with(`{"type":"error","code":"not_a_call"`)
    expect reply.is_closed()
  })
}

test "a line that is too long closes the connection" with scenarios {
  with_server(() => {
    expect send_text("a", " ".repeat(65_537) + "\n") is [reply]
      and reply.starts_with(`{"type":"error","code":"line_too_long"`)
  })
}

test "a line may come in pieces, but one that stalls for a minute is dropped" with scenarios {
  with_server(() => {
    _ = ask("a", create(singlet()))
    _ = write_bytes("a", `{"id":3,"call":"focus",`, 50s)
    expect send_text("a", `"design":1}` + "\n").map(kind) == ["focus"]
    expect write_bytes("a", `{"id":3,"call":"focus",`, 70s).is_closed()
  })
}
