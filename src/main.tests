// These tests run the real main on a simulated network and clock, so a wait takes no time and a
// race can be repeated.
import json
import tasks
import server/scenarios { checkpoint, send_sigterm, wait, write_bytes }
import ./beam { Beam }
import ./design { Design, Surface }
import ./paraxial
import ./samples { singlet, snug_singlet }
import ./spot
import ./tolerance { Tolerances }
import ./trial
import ./wire {
  TestCall, bare_call, blur, cancel, code, create, float, focus, kind, number, release, replies_to,
  set_f_number, study,
}

fn with_server(scenario: fn()) {
  scenarios.run(main, settings: ["--listen", "127.0.0.1:8090"], scenario)
}

// Sends text on the named connection, which stays open, and returns the lines that come back.
fn send_text(connection: Str, text: Str) -> List<Text> {
  write_bytes(connection, text, 1s).bytes().utf8_lossy().lines().map(line => copy line)
}

fn send(connection: Str, calls: [TestCall]) -> List<Text> {
  send_text(connection, calls.map(call => call.line()).join(""))
}

// Sends a call that has exactly one reply.
fn ask(connection: Str, call: TestCall) -> Text {
  [reply] = send(connection, [call]) else panic("expected one reply")
  reply
}

test "a handle can be released once, and is never given out again" with scenarios {
  with_server(() => {
    expect ask("a", create(singlet())) == `{"type":"created","id":1,"design":1}`
    expect ask("a", release(1)) == `{"type":"released","id":2,"design":1}`
    expect ask("a", create(singlet())) == `{"type":"created","id":1,"design":2}`
    expect ask("a", release(1)).starts_with(`{"type":"error","id":2,"code":"no_such_design"`)
  })
}

test "focus answers for the design that a handle names" with scenarios {
  with_server(() => {
    _ = send("a", [create(singlet()), create(samples.window())])
    expect ask("a", focus(1))
      == `{"type":"focus","id":3,"focal_length":100,"back_focus":98,"stop":0,"f_number":10}`
    expect ask("a", focus(2).set("id", 4)) == `{"type":"afocal","id":4}`

    _ = ask("a", release(1))
    expect code(ask("a", focus(1))) == "no_such_design"
  })
}

test "blur counts the rays, and measures at the sensor and at the best focus" with scenarios {
  with_server(() => {
    _ = ask("a", create(singlet()))
    reply = json.parse(ask("a", blur(1)))
    expect reply.at("rays").at("launched").int() == 2000
    expect reply.at("rays").at("arrived").int() == 2000
    expect reply.at("at_sensor").at("distance").float() == 98.0
    expect reply.at("at_best_focus").at("distance").float().is_near(97.8, 0.05)
    expect reply.at("at_best_focus").at("blur").float().is_near(0.0024, 0.0001)
  })
}

test "blur is null if the rays are blocked" with scenarios {
  with_server(() => {
    _ = ask("a", create(samples.from_radii([(50.0, 3.0, 10.0, 1.5), (0.0, 98.0, 0.01, 1.0)])))
    expect ask("a", blur(1).set("rays", 10).set("angles", [0, 1]).set("aim", false))
      == `{"type":"blur","id":4,"rays":{"launched":20,"arrived":0,"blocked":20,"reflected":0},`
        + `"arrived_by_angle":[0,0],"light_by_angle":[0,0],"at_sensor":null,"at_best_focus":null}`
  })
}

test "an aimed blur finds the light of a pinhole that the wide beam misses" with scenarios {
  with_server(() => {
    _ = ask("a", create(samples.singlet_with_iris(0.001)))
    expect ask("a", blur(1).set("rays", 10_000).set("aim", false))
      .contains(`"arrived_by_angle":[0],"light_by_angle":[0]`)

    aimed = json.parse(ask("a", blur(1).set("rays", 256).set("aim", true)))
    expect aimed.at("rays").at("launched").int() == 256
      and aimed.at("rays").at("arrived").int() >= 205
    expect aimed.at("light_by_angle").items().list()[0].float().is_near(1.014e-6, 2e-8)
  })
}

test "a client can't release another's design" with scenarios {
  with_server(() => {
    _ = ask("a", create(singlet()))
    expect code(ask("b", release(1))) == "no_such_design"
    expect kind(ask("a", release(1))) == "released"
  })
}

test "a connection holds 256 designs, and a release makes room" with scenarios {
  with_server(() => {
    replies = send("a", List.filled(257, create(samples.rod())))
    expect replies[255] == `{"type":"created","id":1,"design":256}`
    expect replies[256].contains(`"code":"too_many_designs"`)
    _ = ask("a", release(1))
    expect ask("a", create(samples.rod())) == `{"type":"created","id":1,"design":257}`
  })
}

fn expect_bad_call(call: TestCall, complaint: Str) {
  reply = ask("a", call.set("id", 1))
  expect reply.starts_with(`{"type":"error","id":1,"code":"bad_call"`)
  expect reply.contains(complaint)
}

test "a bad call is told what's wrong, and the connection carries on" with scenarios {
  with_server(() => {
    bad_surfaces = [
      (`[]`, "must have 1 to 64 surfaces"),
      (`[{"curvature":0.3,"gap":3,"opening":10,"index":1.5}]`, "wider than its sphere"),
      (
        `[{"curvature":0,"gap":3,"opening":9,"index":2},{"curvature":0,"gap":-1,"opening":9,"index":1}]`,
        `surfaces[1].gap\": must be 0 to 10000`,
      ),
      (`[{"curvature":0.02,"gap":3,"opening":10,"index":0.5}]`, "must be 1 to 5"),
      (`[{"curvature":0.02,"gap":3,"opening":10,"index":"NaN"}]`, "index"),
      (`[{"curvature":0.02,"gap":3,"opening":10,"index":1e999}]`, "index"),
      (`[{"curvature":0.02,"gap":3,"opening":10,"index":1.5,"conic":-1}]`, "conic"),
    ]
    (bare_create, flat) = (bare_call("create", id: 1), singlet().surfaces[1])
    for (surfaces, complaint) in bad_surfaces {
      expect_bad_call(bare_create.set_json("surfaces", surfaces), complaint)
    }

    expect_bad_call(
      bare_create.set("surfaces", List.filled(65, flat)),
      "must have 1 to 64 surfaces",
    )
    expect_bad_call(release(1).set("force", true), "force")
    expect_bad_call(blur(1).set("rays", 10_001), "must be 3 to 10000")
    expect_bad_call(blur(1).set_json("angles", "[]"), "must have 1 to 8 angles")
    expect_bad_call(blur(1).set("angles", [90]), "must be -89 to 89")
    for aim in ["1", `"yes"`, `"true"`, "null"] {
      expect_bad_call(blur(1).set_json("aim", aim), "aim")
    }

    expect_bad_call(bare_call("polish", id: 1), "call")

    expect ask("a", bare_create.set("surfaces", List.filled(64, flat)))
      == `{"type":"created","id":1,"design":1}`
  })
}

test "a line that isn't a call closes the connection" with scenarios {
  with_server(() => {
    reply = write_bytes("a", each("hello", `{"call":"release"}`, "") + "\n{release(1).line()}", 1s)
    expect reply.bytes().utf8_lossy().lines().size == 1
    expect reply.bytes().starts_with(`{"type":"error","code":"not_a_call"`)
    expect reply.is_closed()
  })
}

test "a line that is too long closes the connection" with scenarios {
  with_server(() => {
    expect send_text("a", " ".repeat(65_537) + "\n") is [reply]
      and reply.starts_with(`{"type":"error","code":"line_too_long"`)
  })
}

test "a silent client is only dropped if it has never made a handle" with scenarios {
  with_server(() => {
    _ = ask("a", create(singlet()))
    _ = ask("b", release(1))
    wait(5m)
    expect send("b", [])[0].contains(`"code":"idle"`)
    expect kind(ask("a", release(1))) == "released"
  })
}

test "a line may come in pieces, but one that stalls for a minute is dropped" with scenarios {
  with_server(() => {
    _ = ask("a", create(singlet()))
    _ = write_bytes("a", `{"id":3,"call":"focus",`, 50s)
    expect send_text("a", `"design":1}` + "\n").map(kind) == ["focus"]
    expect write_bytes("a", `{"id":3,"call":"focus",`, 70s).is_closed()
  })
}

test "a shutdown doesn't wait for an idle client" with scenarios {
  with_server(() => {
    _ = ask("a", create(singlet()))
    since = checkpoint()
    send_sigterm()
    expect since.exit_codes() == [0]
    elapsed_ms = checkpoint().at - since.at
    expect elapsed_ms < 1000
  })
}

test "a study ranks the surfaces, and streams the share that pass" with scenarios {
  with_server(() => {
    _ = ask("a", create(snug_singlet()))
    lines = send("a", [study(1, trials: 25).sloppy().set("report_every", 10)])
    expect lines.map(kind) == ["started", "ranking", "progress", "progress", "finished"]
    expect json.parse(lines[1]).at("surfaces").items().map(entry => entry.at("surface").int())
      == [0, 1]
    expect lines[2..].map(line => number(line, "tried")) == [10, 20, 25]

    last = json.parse(lines[4])
    passed = last.at("passed").int()
    expect 0 < passed < 25 and last.at("share_passed").float() == F64(passed) / 25.0
    expect last.at("id").int() == 5 and last.at("rays").at("launched").int() == 25 * 48

    // Unless it's told otherwise, a study reports after each tenth.
    expect send("a", [study(1, trials: 20).sloppy().set("id", 6)])
        .count(line => kind(line) == "progress")
      == 9
  })
}

test "a ranking has the fields that README.md gives" with scenarios {
  with_server(() => {
    ruinous = study(1).sloppy().set_json("tolerances", `[{},{"decenter":5}]`)
    expect send("a", [create(snug_singlet()), ruinous])[2]
      == `{"type":"ranking","id":5,"surfaces":[`
        + `{"surface":1,"ruins_lens":true,"blur_growth":0,"worst_flaw":"decenter_x"},`
        + `{"surface":0,"ruins_lens":false,"blur_growth":0,"worst_flaw":null}]}`
  })
}

test "releasing a design and creating another doesn't disturb its study" with scenarios {
  with_server(() => {
    ours = study(1, trials: 20).sloppy().set("aim", each(false, true))
    _ = ask("alone", create(snug_singlet()))
    alone = send("alone", [ours])

    lines = send("a", [create(snug_singlet()), ours, release(1), create(samples.window())])
    released = lines.find_where(line => kind(line) == "released") else panic("it wasn't released")
    expect released < lines.size - 5  // The study was still running.
    expect replies_to(5, lines) == alone
    expect code(ask("a", study(1, trials: 20).sloppy().set("id", 6))) == "no_such_design"
  })
}

// `simulate` runs this many times, with the server's tasks in different orders.
test "clients that study at once get what one gets alone" with scenarios {
  with_server(() => {
    ours = study(1, trials: 4).sloppy().set("report_every", 2).set("aim", false)
    alone = replies_to(5, send("alone", [create(snug_singlet()), ours]))
    expect alone.map(kind).last() == "finished"

    quick = blur(1).set("rays", 3).set("aim", false)
    other = study(1, trials: 2).sloppy().set("id", 6).set("aim", false)
    calls = [create(snug_singlet()), ours, quick, other, release(1)]
    seen = simulate(only: [], () => tasks.map_index(3, i => {
      replies_to(5, send("client-{i}", calls))
    }))

    expect seen == [alone, alone, alone]
  })
}

test "a cancel ends its study's replies, and leaves the other study running" with scenarios {
  with_server(() => {
    endless = study(1, trials: 10_000_000).sloppy().set("report_every", 1)
    lines = send("a", [
      create(snug_singlet()),
      endless,
      study(1, trials: 20).sloppy().set("id", 6),
      cancel(1),
    ])
    expect replies_to(5, lines).map(kind).last() == "stopped"
    expect replies_to(6, lines).map(kind).last() == "finished"
    expect replies_to(7, lines) == [`{"type":"canceled","id":7,"study":1}`]
    expect code(ask("a", cancel(1))) == "no_such_study"
  })
}

test "a client that doesn't read holds up neither other clients nor a shutdown" with scenarios {
  with_server(() => {
    _ = ask("a", create(snug_singlet()))
    _ = write_bytes("a", study(1, trials: 10_000_000).sloppy().set("report_every", 1).line(), 0s)
    expect send("b", [create(snug_singlet()), study(1, trials: 3).sloppy()]).map(kind).last()
      == "finished"

    since = checkpoint()
    send_sigterm()
    expect since.exit_codes() == [0]
  })
}

test "a study is refused if it couldn't mean anything" with scenarios {
  with_server(() => {
    _ = ask("a", create(samples.diverging()))
    asked = study(1, trials: 10).sloppy()
    expect code(ask("a", asked)) == "no_focus"
    expect ask("a", asked.set("trials", 0)).contains("must be 1 to 10000000")
    expect ask("a", asked.set_json("tolerances", `[{"decenter":-0.4}]`))
      .contains("must be 0 to 100")
    expect ask("a", asked.set_json("tolerances", `[{},{},{}]`)).contains("each of the 2 surfaces")
  })
}

fn too_few_rays(angle: F64, arrived: Int, is_aimed: Bool) -> Text {
  `{"type":"error","id":5,"code":"too_few_rays","message":"`
    + "at angle {angle}, {arrived} of the rays arrived and a study needs 40, "
    + if is_aimed { `so raise \"rays\""}` } else { `so raise \"rays\" or set \"aim\" to true"}` }
}

test "a study is refused if a small iris leaves it a handful of rays" with scenarios {
  with_server(() => {
    asked = study(1).set("angles", [0, 10, 14]).set("rays", 256).set("aim", false)
    expect send("f/11", [create(samples.double_gauss(5.4)), asked])[1..]
      == [too_few_rays(14.0, 4, is_aimed: false)]
    expect send("f/22", [create(samples.double_gauss(2.7)), asked])[1..]
      == [too_few_rays(0.0, 2, is_aimed: false)]
  })
}

test "an aimed study of a small iris starts, if it has 40 rays and some light" with scenarios {
  with_server(() => {
    _ = ask("a", create(samples.double_gauss(5.4)))
    measured = json.parse(ask("a", blur(1).set("angles", [0, 10, 14]).set("aim", true)))
    aimed = study(1).set("angles", [0, 10, 14]).set("aim", true)
    lines = send("a", [aimed])
    expect lines.map(kind) == ["started", "ranking", "finished"]
    expect float(lines[0], "nominal_blur") == measured.at("at_best_focus").at("blur").float()
    expect ask("a", aimed.set("rays", 39)) == too_few_rays(0.0, 39, is_aimed: true)
    expect code(ask("a", study(1).set_json("aim", each("1", `"yes"`)))) == "bad_call"

    cut_off = [create(samples.double_gauss(20.0)), aimed.set("angles", [26])]
    expect send("b", cut_off)[1..] == [too_few_rays(26.0, 0, is_aimed: true)]
  })
}

test "39 arrivals are too few and 40 will do, and a refusal uses no study number" with scenarios {
  with_server(() => {
    _ = ask("a", create(samples.singlet_with_iris(2.5)))
    for (rays, arrived) in [(1955, "[39,41]"), (1960, "[40,41]")] {
      reply = ask("a", blur(1).set("angles", [0, 10]).set("aim", false).set("rays", rays))
      expect reply.contains(`"arrived_by_angle":` + arrived)
    }

    unaimed = study(1).set("angles", [0, 10]).set("aim", false)
    expect ask("a", unaimed.set("rays", 1955)) == too_few_rays(0.0, 39, is_aimed: false)
    lines = send("a", [unaimed.set("rays", 1960)])
    expect lines.map(kind) == ["started", "ranking", "finished"] and number(lines[0], "study") == 1
  })
}

test "39 rays are too few even if all arrive, or no light is asked for" with scenarios {
  with_server(() => {
    _ = ask("a", create(singlet()))
    expect ask("a", study(1).set("rays", 39)) == too_few_rays(0.0, 39, is_aimed: true)
    expect ask("a", study(1).set("rays", 39).set("min_light_percent", 0).set("aim", false))
      == too_few_rays(0.0, 39, is_aimed: false)

    // A tie goes to the first angle listed, and a bad call is told so first.
    expect ask("a", study(1).set("rays", 39).set("angles", [-1.5, 0, 1]).set("aim", false))
      == too_few_rays(-1.5, 39, is_aimed: false)
    expect code(ask("a", study(1).set("rays", 39).set_json("tolerances", `[{},{},{}]`)))
      == "bad_call"
  })
}

test "a design is only said to have no focus if enough rays get through" with scenarios {
  with_server(() => {
    _ = ask("a", create(samples.diverging()))
    expect code(ask("a", study(1).set("rays", 256))) == "no_focus"
    expect ask("a", study(1).set("rays", 39)) == too_few_rays(0.0, 39, is_aimed: true)
  })
}

type Slants = List<i8> where 1 <= it.size <= 8

test "a study is refused exactly when a blur counts under 40 at some angle" (
  iris: u8,
  slants: Slants,
  is_aimed: Bool,
) with scenarios {
  // From none of the 100 rays to all of them get through.
  opening = 0.1 + F64(iris) / 20.0
  design = samples.from_radii([(50.0, 3.0, 10.0, 1.5), (0.0, 10.0, opening, 1.0)])
  angles = slants.map(slant => F64(slant) / 2.0)
  calls = [blur(1), study(1)].map(
    call => call.set("rays", 100).set("angles", angles).set("aim", is_aimed)
  )
  with_server(() => {
    _ = ask("a", create(design))
    counts = json.parse(ask("a", calls[0])).at("arrived_by_angle").items().map(count => count.int())
    fewest = counts.min() else panic("there is no angle")
    lines = send("a", [calls[1]])
    if fewest < 40 {
      expect lines
        == [too_few_rays(angles[counts.find(fewest) else panic("it's there")], fewest, is_aimed)]
    } else {
      expect lines.map(kind) == ["started", "ranking", "finished"]
    }
  })
}

// Returns the f-number that an `out_of_reach` ends with.
fn nearest(line: Str) -> F64 {
  expect code(line) == "out_of_reach"
  json.parse(line).at("message").text().words().last()?.to_float() else panic("it gives no number")
}

test "setting an f-number gives a new handle, and the old one keeps its design" with scenarios {
  with_server(() => {
    _ = ask("a", create(singlet()))
    expect ask("a", set_f_number(1, 20.0))
      == `{"type":"f_number_set","id":8,"design":2,"stop":0,"opening":5}`
    expect float(ask("a", focus(1)), "f_number") == 10.0

    _ = ask("a", release(1))
    expect ask("a", focus(2))
      == `{"type":"focus","id":3,"focal_length":100,"back_focus":98,"stop":0,"f_number":20}`
    measured = json.parse(ask("a", blur(2)))
    expect measured.at("light_by_angle").items().list()[0].float().is_near(19.635, 0.0005)
  })
}

test "an f-number out of reach changes nothing, and the nearest can be asked for" with scenarios {
  with_server(() => {
    _ = ask("a", create(singlet()))
    expect float(ask("a", set_f_number(1, 9.0)), "opening").is_near(11.1111, 0.00005)
    fastest = nearest(ask("a", set_f_number(2, 8.0)))
    expect fastest.is_near(8.909, 0.0005)
    expect ask("a", set_f_number(2, 200_000.0))
      == `{"type":"error","id":8,"code":"out_of_reach",`
        + `"message":"the nearest f-number that the stop can reach is 100000"}`
    expect float(ask("a", focus(2)), "f_number").is_near(9.0, 9e-9)
    expect number(ask("a", set_f_number(2, fastest)), "design") == 3
  })
}

test "setting an f-number doesn't disturb a study of the old design" with scenarios {
  with_server(() => {
    alone = replies_to(5, send("alone", [create(snug_singlet()), study(1, trials: 20).sloppy()]))
    lines =
      send("a", [create(snug_singlet()), study(1, trials: 20).sloppy(), set_f_number(1, 20.0)])
    set = lines.find_where(line => kind(line) == "f_number_set") else panic("it wasn't set")
    expect set < lines.size - 5  // The study was still running.
    expect replies_to(5, lines) == alone
  })
}

test "setting an f-number is refused for the first of its faults" with scenarios {
  with_server(() => {
    _ = send("a", [create(singlet()), create(samples.window())])
    for handle in [1, 2, 999] {
      expect code(ask("a", bare_call("set_f_number", id: 8).set("design", handle))) == "bad_call"
      expect code(ask("a", set_f_number(handle, 8.0).set("stop", 0))) == "bad_call"
      for bad in ["0", "-0.0", "-8", `"8"`, "null", "true", "1e999", `"Infinity"`] {
        expect code(ask("a", set_f_number(handle, 8.0).set_json("f_number", bad))) == "bad_call"
      }
    }

    expect code(ask("a", set_f_number(999, 8.0))) == "no_such_design"
    expect code(ask("b", set_f_number(1, 20.0))) == "no_such_design"
    expect code(ask("a", set_f_number(2, 8.0))) == "no_focus"
    expect number(ask("a", set_f_number(1, 20.0)), "design") == 3
  })
}

test "setting an f-number needs room for a design, but other faults come first" with scenarios {
  with_server(() => {
    _ = send("a", List.filled(255, create(singlet())))
    _ = ask("a", create(samples.window()))
    expect code(ask("a", set_f_number(256, 20.0))) == "no_focus"
    expect code(ask("a", set_f_number(1, 8.0))) == "out_of_reach"
    expect code(ask("a", set_f_number(1, 20.0))) == "too_many_designs"
    expect float(ask("a", focus(1)), "f_number") == 10.0

    _ = ask("a", release(1))
    expect number(ask("a", set_f_number(2, 20.0)), "design") == 257
  })
}

type Few = Int where 1 <= it <= 3

data StudyOrder {
  handle: Few,
  seed: Int,
  trials: Few,
  report_every: Few,
  is_front_sloppy: Bool,
  is_aimed: Bool,
}

type Action =
  | create(Few)
  | release(Few)
  | focus(Few)
  | set_f_number(Few, Few)
  | blur(Few)
  | study(StudyOrder)

type Actions = List<Action> where it.size <= 8

fn design_of(strength: Few) -> Design {
  samples.from_radii([(56.0 - 3.0 * F64(strength), 3.0, 10.0, 1.5), (0.0, 98.0, 10.0, 1.0)])
}

// The first of these, f/8, is too fast for all of those designs.
fn f_number_at(click: Few) -> F64 { 4.0 + 4.0 * F64(click) }

fn StudyOrder.tolerances(self) -> List<Tolerances> {
  sloppy = Tolerances { curvature: 0.004, decenter: 0.5 }
  if @is_front_sloppy { [sloppy, Tolerances {}] } else { [Tolerances {}, sloppy] }
}

fn Action.call(self) -> TestCall {
  match self {
    :create(strength) => create(design_of(strength))
    :release(handle) => release(handle)
    :focus(handle) => focus(handle)
    :set_f_number(handle, click) => set_f_number(handle, f_number_at(click))
    :blur(handle) => blur(handle).set("rays", 5).set("angles", [1, 0]).set("aim", false)
    :study(order) => study(order.handle, 2 * order.trials)
      .set("seed", order.seed)
      .set("report_every", order.report_every)
      .set("rays", 40)
      .set("aim", order.is_aimed)
      .set("max_blur", 0.003)
      .set("tolerances", order.tolerances())
  }
}

// Compares a study's replies with its trials, run one by one with no session or batches.
fn expect_study(lines: [Text], design: Design, order: StudyOrder) {
  plan = samples.plan(
    design,
    order.tolerances(),
    rays: 40,
    is_aimed: order.is_aimed,
    max_blur: 0.003,
    seed: order.seed,
  )
  trials = List.filled_by(2 * order.trials, i => plan.run_trial(i))
  stops = List
    .filled_by(trials.size, i => i + 1)
    .filter(tried => tried % order.report_every == 0 or tried == trials.size)

  expect lines.map(kind).join(" ")
    == "started ranking " + "progress ".repeat(stops.size - 1) + "finished"
  expect json.parse(lines[0]).at("nominal_blur").float() == plan.nominal_blur
  expect json.parse(lines[1]).at("surfaces").items().map(entry => entry.at("surface").int())
    == if order.is_front_sloppy { [0, 1] } else { [1, 0] }

  for i, tried in stops {
    (line, so_far) = (lines[2 + i], trials[..tried])
    expect number(line, "tried") == tried
    for verdict in trial.Verdict.all {
      expect number(line, verdict.name) == so_far.count(one => one.verdict == verdict)
    }

    rays = json.parse(line).at("rays")
    expect rays.at("launched").int() == 40 * tried
    expect rays.at("arrived").int() == so_far.sum(one => one.rays.arrived)
    expect rays.at("blocked").int() == so_far.sum(one => one.rays.blocked)
  }
}

// The model of a connection is a list of its designs, with none for one that was released.
fn expect_replies(lines: [Text], actions: [Action]) {
  var designs = List<Design?>()
  for id, action in actions {
    replies = replies_to(id, lines)
    handle: Int = match action {
      :create(strength) => {
        designs.push(design_of(strength))
        designs.size
      }
      :release(named) | :focus(named) | :set_f_number(named, _) | :blur(named) => named
      :study(order) => order.handle
    }

    first = json.parse(replies[0])
    held = if handle <= designs.size { designs[handle - 1] } else { none }
    design = held else {
      expect replies.size == 1 and first.at("code").text() == "no_such_design"
      continue
    }

    match action {
      :create(_) => expect replies.map(kind) == ["created"] and first.at("design").int() == handle
      :release(_) => {
        expect replies.map(kind) == ["released"] and first.at("design").int() == handle
        designs[handle - 1] = none
      }
      :focus(_) => {
        expect replies.map(kind) == ["focus"]
        expect first.at("focal_length").float() == paraxial.focus(design)?.focal_length
        expect first.at("f_number").float() == paraxial.focus(design)?.f_number
      }
      :set_f_number(_, 1) => expect replies.map(code) == ["out_of_reach"]
      :set_f_number(_, click) => {
        // The stop is the first surface, so its opening is the beam's width.
        focal_length = 2.0 / design.surfaces[0].curvature
        opening = first.at("opening").float()
        expect replies.map(kind) == ["f_number_set"] and first.at("stop").int() == 0
        expect opening.is_near(focal_length / f_number_at(click), 1e-12)

        var surfaces = design.surfaces
        surfaces[0] = Surface { ..surfaces[0], opening }
        designs.push(Design { surfaces })
        expect first.at("design").int() == designs.size
      }
      :blur(_) => {
        expect replies.map(kind) == ["blur"]
        expect first.at("at_sensor").at("blur_by_angle").items().map(item => item.float())
          == spot.measure(design, Beam.new(design, 5, [1.0, 0.0])).at_sensor?.blur_by_angle
      }
      :study(order) => expect_study(replies, design, order)
    }
  }

  // Calls are first answered in order, and no reply has any other id.
  expect Set.of(lines.map(line => number(line, "id"))).keys()
    == List.filled_by(actions.size, id => id)
}

test "clients that call at once each agree with a plain model" (
  clients: [(Few, StudyOrder, Actions); 2],
) with scenarios {
  scripts = clients.map(((strength, order, rest)) => {
    opening: List<Action> = [:create(strength), :create(2), :study(order)]
    opening + rest
  })

  with_server(() => {
    seen = tasks.map_index(scripts.size, i => {
      calls = List.filled_by(scripts[i].size, id => scripts[i][id].call().set("id", id))
      send("client-{i}", calls)
    })

    for i, lines in seen { expect_replies(lines, scripts[i]) }
  })
}
