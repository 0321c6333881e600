// What a study streams, whatever other calls come meanwhile.
import json
import tasks
import server/scenarios
import ../main { ask, send, with_server }
import ../samples { snug_singlet }
import ../wire { blur, cancel, code, create, kind, number, release, replies_to, study }

test "a study ranks the surfaces, and streams the share that pass" with scenarios {
  with_server(() => {
    _ = ask("a", create(snug_singlet()))
    lines = send("a", [study(1, trials: 25).sloppy().set("report_every", 10)])
    expect lines.map(kind) == ["started", "ranking", "progress", "progress", "finished"]
    expect json.parse(lines[1]).at("surfaces").items().map(entry => entry.at("surface").int())
      == [0, 1]
    expect lines[2..].map(line => number(line, "tried")) == [10, 20, 25]

    last = json.parse(lines[4])
    passed = last.at("passed").int()
    expect 0 < passed < 25 and last.at("share_passed").float() == F64(passed) / 25.0
    expect last.at("id").int() == 5 and last.at("rays").at("launched").int() == 25 * 48

    // Unless it's told otherwise, a study reports after each tenth.
    expect send("a", [study(1, trials: 20).sloppy().set("id", 6)])
        .count(line => kind(line) == "progress")
      == 9
  })
}

test "a study counts the rays of each fate" with scenarios {
  with_server(() => {
    asked = study(1, trials: 10).set("aim", false).set("rays", 900).set("max_blur", 10)
    last = send("a", [create(samples.reflecting()), asked]).last() else panic("there is no reply")
    expect kind(last) == "finished" and number(last, "passed") == 10
    expect last.contains(`"rays":{"launched":9000,"arrived":4000,"blocked":3240,"reflected":1760}`)
  })
}

test "a ranking has the fields that README.md gives" with scenarios {
  with_server(() => {
    ruinous = study(1).sloppy().set_json("tolerances", `[{},{"decenter":5}]`)
    expect send("a", [create(snug_singlet()), ruinous])[2]
      == `{"type":"ranking","id":5,"surfaces":[`
        + `{"surface":1,"ruins_lens":true,"blur_growth":0,"worst_flaw":"decenter_x"},`
        + `{"surface":0,"ruins_lens":false,"blur_growth":0,"worst_flaw":null}]}`
  })
}

test "releasing a design and creating another doesn't disturb its study" with scenarios {
  with_server(() => {
    ours = study(1, trials: 20).sloppy().set("aim", each(false, true))
    _ = ask("alone", create(snug_singlet()))
    alone = send("alone", [ours])

    lines = send("a", [create(snug_singlet()), ours, release(1), create(samples.window())])
    released = lines.find_where(line => kind(line) == "released") else panic("it wasn't released")
    expect released < lines.size - 5  // The study was still running.
    expect replies_to(5, lines) == alone
    expect code(ask("a", study(1, trials: 20).sloppy().set("id", 6))) == "no_such_design"
  })
}

// `simulate` runs this many times, with the server's tasks in different orders.
test "clients that study at once get what one gets alone" with scenarios {
  with_server(() => {
    ours = study(1, trials: 4).sloppy().set("report_every", 2).set("aim", false)
    alone = replies_to(5, send("alone", [create(snug_singlet()), ours]))
    expect alone.map(kind).last() == "finished"

    quick = blur(1).set("rays", 3).set("aim", false)
    other = study(1, trials: 2).sloppy().set("id", 6).set("aim", false)
    calls = [create(snug_singlet()), ours, quick, other, release(1)]
    seen = simulate(only: [], () => tasks.map_index(3, i => {
      replies_to(5, send("client-{i}", calls))
    }))

    expect seen == [alone, alone, alone]
  })
}

test "a cancel ends its study's replies, and leaves the other study running" with scenarios {
  with_server(() => {
    endless = study(1, trials: 10_000_000).sloppy().set("report_every", 1)
    lines = send("a", [
      create(snug_singlet()),
      endless,
      study(1, trials: 20).sloppy().set("id", 6),
      cancel(1),
    ])
    expect replies_to(5, lines).map(kind).last() == "stopped"
    expect replies_to(6, lines).map(kind).last() == "finished"
    expect replies_to(7, lines) == [`{"type":"canceled","id":7,"study":1}`]
    expect code(ask("a", cancel(1))) == "no_such_study"
  })
}
