// These tests run the real main on a simulated network and clock, so a wait takes no time and a
// race can be repeated.
import json
import tasks
import server/scenarios { checkpoint, send_sigterm, wait, write_bytes }
import ./beam { Beam }
import ./design { Design, Surface }
import ./paraxial
import ./samples
import ./spot
import ./tolerance { Tolerances }
import ./trial { Goal, Plan }

fn with_server(scenario: fn()) {
  scenarios.run(main, settings: ["--listen", "127.0.0.1:8090"], scenario)
}

// Sends lines on the named connection, which stays open, and returns the lines that come back.
fn send(connection: Str, lines: [Str]) -> List<Text> {
  text = lines.map(line => "{line}\n").join("")
  write_bytes(connection, text, 1s).bytes().utf8_lossy().lines().map(line => copy line)
}

// Sends a call that has exactly one reply.
fn ask(connection: Str, line: Str) -> Text {
  [reply] = send(connection, [line]) else panic("expected one reply")
  reply
}

fn create(surfaces: [Str]) -> Text {
  `{"id":1,"call":"create","surfaces":[` + surfaces.join(",") + "]}"
}

const front = `{"curvature":0.02,"gap":3,"opening":10,"index":1.5}`
const back = `{"curvature":0,"gap":98,"opening":10,"index":1}`
const release_first = `{"id":2,"call":"release","design":1}`

test "a handle can be released once, and is never given out again" with scenarios {
  with_server(() => {
    expect ask("a", create([front, back])) == `{"type":"created","id":1,"design":1}`
    expect ask("a", release_first) == `{"type":"released","id":2,"design":1}`
    expect ask("a", create([front, back])) == `{"type":"created","id":1,"design":2}`
    expect ask("a", release_first).starts_with(`{"type":"error","id":2,"code":"no_such_design"`)
  })
}

test "focus answers for the design that a handle names" with scenarios {
  with_server(() => {
    _ = send("a", [create([front, back]), create([back])])
    focus_first = `{"id":3,"call":"focus","design":1}`
    expect ask("a", focus_first)
      == `{"type":"focus","id":3,"focal_length":100,"back_focus":98,"stop":0,"f_number":10}`
    expect ask("a", `{"id":4,"call":"focus","design":2}`) == `{"type":"afocal","id":4}`

    _ = ask("a", release_first)
    expect ask("a", focus_first).contains(`"code":"no_such_design"`)
  })
}

test "blur counts the rays, and measures at the sensor and at the best focus" with scenarios {
  with_server(() => {
    _ = ask("a", create([front, back]))
    reply = json.parse(ask("a", `{"id":3,"call":"blur","design":1}`))
    expect reply.at("rays").at("launched").int() == 2000
    expect reply.at("rays").at("arrived").int() == 2000
    expect reply.at("at_sensor").at("distance").float() == 98.0
    expect reply.at("at_best_focus").at("distance").float().is_near(97.8, 0.05)
    expect reply.at("at_best_focus").at("blur").float().is_near(0.0024, 0.0001)
  })
}

test "blur is null if the rays are blocked" with scenarios {
  with_server(() => {
    _ = ask("a", create([front, back.replace("10", "0.01")]))
    expect ask("a", `{"id":3,"call":"blur","design":1,"rays":10,"angles":[0,1],"aim":false}`)
      == `{"type":"blur","id":3,"rays":{"launched":20,"arrived":0,"blocked":20,"reflected":0},`
        + `"arrived_by_angle":[0,0],"light_by_angle":[0,0],"at_sensor":null,"at_best_focus":null}`
  })
}

test "an aimed blur finds the light of a pinhole that the wide beam misses" with scenarios {
  with_server(() => {
    rows = [(50.0, 3.0, 20.0, 1.5), (0.0, 10.0, 20.0, 1.0), (0.0, 88.0, 0.001, 1.0)]
    _ = ask("a", create_design(samples.from_radii(rows)))
    expect ask("a", `{"id":3,"call":"blur","design":1,"rays":10000,"aim":false}`)
      .contains(`"arrived_by_angle":[0],"light_by_angle":[0]`)

    aimed = json.parse(ask("a", `{"id":3,"call":"blur","design":1,"rays":256,"aim":true}`))
    expect aimed.at("rays").at("launched").int() == 256
      and aimed.at("rays").at("arrived").int() >= 205
    expect aimed.at("light_by_angle").items().list()[0].float().is_near(1.014e-6, 2e-8)
  })
}

test "a client can't release another's design" with scenarios {
  with_server(() => {
    _ = ask("a", create([front, back]))
    expect ask("b", release_first).contains(`"code":"no_such_design"`)
    expect ask("a", release_first).contains(`"type":"released"`)
  })
}

test "a connection holds 256 designs, and a release makes room" with scenarios {
  with_server(() => {
    line = create([front])
    replies = send("a", List.filled(257, line[..]))
    expect replies[255] == `{"type":"created","id":1,"design":256}`
    expect replies[256].contains(`"code":"too_many_designs"`)
    _ = ask("a", release_first)
    expect ask("a", line) == `{"type":"created","id":1,"design":257}`
  })
}

test "a bad call is told what's wrong, and the connection carries on" with scenarios {
  with_server(() => {
    cases = [
      (create([]), "must have 1 to 64 surfaces"),
      (create(List.filled(65, back)), "must have 1 to 64 surfaces"),
      (create([front.replace("0.02", "0.3")]), "wider than its sphere"),
      (create([front, back.replace("98", "-1")]), `surfaces[1].gap\": must be 0 to 10000`),
      (create([front.replace("1.5", "0.5")]), "must be 1 to 5"),
      (create([front.replace("1.5", `"NaN"`)]), "index"),
      (create([front.replace("1.5", "1e999")]), "index"),
      (create([front.replace("}", `,"conic":-1}`)]), "conic"),
      (`{"id":1,"call":"release","design":1,"force":true}`, "force"),
      (`{"id":1,"call":"blur","design":1,"rays":10001}`, "must be 3 to 10000"),
      (`{"id":1,"call":"blur","design":1,"angles":[]}`, "must have 1 to 8 angles"),
      (`{"id":1,"call":"blur","design":1,"angles":[90]}`, "must be -89 to 89"),
      (`{"id":1,"call":"blur","design":1,"aim":1}`, "aim"),
      (`{"id":1,"call":"blur","design":1,"aim":"yes"}`, "aim"),
      (`{"id":1,"call":"blur","design":1,"aim":"true"}`, "aim"),
      (`{"id":1,"call":"blur","design":1,"aim":null}`, "aim"),
      (`{"id":1,"call":"polish"}`, "call"),
    ]
    for (line, complaint) in cases {
      reply = ask("a", line)
      expect reply.starts_with(`{"type":"error","id":1,"code":"bad_call"`)
      expect reply.contains(complaint)
    }

    expect ask("a", create(List.filled(64, back))) == `{"type":"created","id":1,"design":1}`
  })
}

test "a line that isn't a call closes the connection" with scenarios {
  with_server(() => {
    reply = write_bytes("a", each("hello", `{"call":"release"}`, "") + "\n{release_first}\n", 1s)
    expect reply.bytes().utf8_lossy().lines().size == 1
    expect reply.bytes().starts_with(`{"type":"error","code":"not_a_call"`)
    expect reply.is_closed()
  })
}

test "a line that is too long closes the connection" with scenarios {
  with_server(() => {
    expect ask("a", " ".repeat(65_537)).starts_with(`{"type":"error","code":"line_too_long"`)
  })
}

test "a silent client is only dropped if it has never made a handle" with scenarios {
  with_server(() => {
    _ = ask("a", create([front, back]))
    _ = ask("b", release_first)
    wait(5m)
    expect send("b", [])[0].contains(`"code":"idle"`)
    expect ask("a", release_first).contains(`"type":"released"`)
  })
}

test "a line may come in pieces, but one that stalls for a minute is dropped" with scenarios {
  with_server(() => {
    _ = ask("a", create([front, back]))
    _ = write_bytes("a", `{"id":3,"call":"focus",`, 50s)
    expect kind(ask("a", `"design":1}`)) == "focus"
    expect write_bytes("a", `{"id":3,"call":"focus",`, 70s).is_closed()
  })
}

test "a shutdown doesn't wait for an idle client" with scenarios {
  with_server(() => {
    _ = ask("a", create([front, back]))
    since = checkpoint()
    send_sigterm()
    expect since.exit_codes() == [0]
    elapsed_ms = checkpoint().at - since.at
    expect elapsed_ms < 1000
  })
}

// A study of design 1, in which some lenses pass and some don't.
fn study(id: Int, trials: Int, extra: Str = "") -> Text {
  `{"id":`
    + "{id}"
    + `,"call":"study","design":1,"seed":7,"trials":`
    + "{trials}{extra}"
    + `,"rays":48,"max_blur":0.003,"tolerances":[{"curvature":0.004,"decenter":0.4}]}`
}

fn kind(line: Str) -> Text { json.parse(line).at("type").text() }

fn number(line: Str, name: Str) -> Int { json.parse(line).at(name).int() }

fn replies_to(id: Int, lines: [Text]) -> List<Text> {
  lines.filter(line => number(line, "id") == id)
}

test "a study ranks the surfaces, and streams the share that pass" with scenarios {
  with_server(() => {
    _ = ask("a", create([front, back]))
    lines = send("a", [study(5, 25, `,"report_every":10`)])
    expect lines.map(kind) == ["started", "ranking", "progress", "progress", "finished"]
    expect json.parse(lines[1]).at("surfaces").items().map(entry => entry.at("surface").int())
      == [0, 1]
    expect lines[2..].map(line => number(line, "tried")) == [10, 20, 25]

    last = json.parse(lines[4])
    passed = last.at("passed").int()
    expect 0 < passed < 25 and last.at("share_passed").float() == F64(passed) / 25.0
    expect last.at("id").int() == 5 and last.at("rays").at("launched").int() == 25 * 48

    // Unless it's told otherwise, a study reports after each tenth.
    expect send("a", [study(6, 20)]).count(line => kind(line) == "progress") == 9
  })
}

test "a ranking has the fields that README.md gives" with scenarios {
  with_server(() => {
    ruinous = study(5, 1).replace(`{"curvature":0.004,"decenter":0.4}`, `{},{"decenter":5}`)
    expect send("a", [create([front, back]), ruinous])[2]
      == `{"type":"ranking","id":5,"surfaces":[`
        + `{"surface":1,"ruins_lens":true,"blur_growth":0,"worst_flaw":"decenter_x"},`
        + `{"surface":0,"ruins_lens":false,"blur_growth":0,"worst_flaw":null}]}`
  })
}

test "releasing a design and creating another doesn't disturb its study" with scenarios {
  with_server(() => {
    ours = study(5, 20, each(`,"aim":false`, `,"aim":true`))
    _ = ask("alone", create([front, back]))
    alone = send("alone", [ours])

    lines = send("a", [create([front, back]), ours, release_first, create([back])])
    released = lines.find_where(line => kind(line) == "released") else panic("it wasn't released")
    expect released < lines.size - 5  // The study was still running.
    expect replies_to(5, lines) == alone
    expect ask("a", study(6, 20)).contains(`"code":"no_such_design"`)
  })
}

// `simulate` runs this many times, with the server's tasks in different orders.
test "clients that study at once get what one gets alone" with scenarios {
  with_server(() => {
    ours = study(5, 4, `,"report_every":2,"aim":false`)
    alone = replies_to(5, send("alone", [create([front, back]), ours]))
    expect alone.map(kind).last() == "finished"

    blur = `{"id":3,"call":"blur","design":1,"rays":3,"aim":false}`
    calls = [create([front, back]), ours, blur, study(6, 2, `,"aim":false`), release_first]
    seen = simulate(only: [], () => tasks.map_index(3, i => {
      replies_to(5, send("client-{i}", calls.map(call => call[..])))
    }))

    expect seen == [alone, alone, alone]
  })
}

test "a cancel ends its study's replies, and leaves the other study running" with scenarios {
  with_server(() => {
    cancel = `{"id":7,"call":"cancel","study":1}`
    endless = study(5, 10_000_000, `,"report_every":1`)
    lines = send("a", [create([front, back]), endless, study(6, 20), cancel])
    expect replies_to(5, lines).map(kind).last() == "stopped"
    expect replies_to(6, lines).map(kind).last() == "finished"
    expect replies_to(7, lines) == [`{"type":"canceled","id":7,"study":1}`]
    expect ask("a", cancel).contains(`"code":"no_such_study"`)
  })
}

test "a client that doesn't read holds up neither other clients nor a shutdown" with scenarios {
  with_server(() => {
    _ = ask("a", create([front, back]))
    _ = write_bytes("a", study(5, 10_000_000, `,"report_every":1`) + "\n", 0s)
    expect send("b", [create([front, back]), study(5, 3)]).map(kind).last() == "finished"

    since = checkpoint()
    send_sigterm()
    expect since.exit_codes() == [0]
  })
}

test "a study is refused if it couldn't mean anything" with scenarios {
  with_server(() => {
    _ = ask("a", create([front.replace("0.02", "-0.02"), back]))
    expect ask("a", study(5, 10)).contains(`"code":"no_focus"`)
    expect ask("a", study(5, 0)).contains("must be 1 to 10000000")
    expect ask("a", study(5, 10).replace("0.4", "-0.4")).contains("must be 0 to 100")
    expect ask("a", study(5, 10).replace("}]", "},\{},\{}]")).contains("each of the 2 surfaces")
  })
}

fn create_design(design: Design) -> Text { create([]).replace("[]", json.encode(design.surfaces)) }

// A study of design 1 that is over at once, with this beam.
fn brief_study(beam: Str) -> Text {
  `{"id":5,"call":"study","design":1,"seed":1,"trials":1,"max_blur":1,"tolerances":[{}],`
    + beam
    + "}"
}

fn too_few_rays(angle: F64, arrived: Int, is_aimed: Bool = false) -> Text {
  `{"type":"error","id":5,"code":"too_few_rays","message":"`
    + "at angle {angle}, {arrived} of the rays arrived and a study needs 40, "
    + if is_aimed { `so raise \"rays\""}` } else { `so raise \"rays\" or set \"aim\" to true"}` }
}

test "a study is refused if a small iris leaves it a handful of rays" with scenarios {
  with_server(() => {
    line = brief_study(`"angles":[0,10,14],"rays":256,"aim":false`)
    expect send("f/11", [create_design(samples.double_gauss(5.4)), line])[1..]
      == [too_few_rays(14.0, 4)]
    expect send("f/22", [create_design(samples.double_gauss(2.7)), line])[1..]
      == [too_few_rays(0.0, 2)]
  })
}

test "an aimed study of a small iris starts, if it has 40 rays and some light" with scenarios {
  with_server(() => {
    _ = ask("a", create_design(samples.double_gauss(5.4)))
    beam = `"angles":[0,10,14],"aim":true`
    blur = json.parse(ask("a", `{"id":3,"call":"blur","design":1,` + beam + "}"))
    lines = send("a", [brief_study(beam)])
    expect lines.map(kind) == ["started", "ranking", "finished"]
    expect json.parse(lines[0]).at("nominal_blur").float()
      == blur.at("at_best_focus").at("blur").float()
    expect ask("a", brief_study(beam + `,"rays":39`)) == too_few_rays(0.0, 39, is_aimed: true)
    expect ask("a", brief_study(each(`"aim":1`, `"aim":"yes"`))).contains(`"code":"bad_call"`)

    cut_off = [create_design(samples.double_gauss(20.0)), brief_study(`"angles":[26],"aim":true`)]
    expect send("b", cut_off.map(line => line[..]))[1..] == [too_few_rays(26.0, 0, is_aimed: true)]
  })
}

test "39 arrivals are too few and 40 will do, and a refusal uses no study number" with scenarios {
  with_server(() => {
    rows = [(50.0, 3.0, 20.0, 1.5), (0.0, 10.0, 20.0, 1.0), (0.0, 88.0, 2.5, 1.0)]
    _ = ask("a", create_design(samples.from_radii(rows)))
    for (rays, arrived) in [(1955, "[39,41]"), (1960, "[40,41]")] {
      blur = `{"id":3,"call":"blur","design":1,"angles":[0,10],"aim":false,"rays":` + "{rays}}"
      expect ask("a", blur).contains(`"arrived_by_angle":` + arrived)
    }

    expect ask("a", brief_study(`"angles":[0,10],"aim":false,"rays":1955`)) == too_few_rays(0.0, 39)
    lines = send("a", [brief_study(`"angles":[0,10],"aim":false,"rays":1960`)])
    expect lines.map(kind) == ["started", "ranking", "finished"] and number(lines[0], "study") == 1
  })
}

test "39 rays are too few even if all arrive, or no light is asked for" with scenarios {
  with_server(() => {
    _ = ask("a", create([front, back.replace("10", "11")]))
    expect ask("a", brief_study(`"rays":39`)) == too_few_rays(0.0, 39, is_aimed: true)
    expect ask("a", brief_study(`"rays":39,"min_light_percent":0,"aim":false`))
      == too_few_rays(0.0, 39)

    // A tie goes to the first angle listed, and a bad call is told so first.
    expect ask("a", brief_study(`"rays":39,"angles":[-1.5,0,1],"aim":false`))
      == too_few_rays(-1.5, 39)
    expect ask("a", brief_study(`"rays":39`).replace(`[{}]`, `[{},{},{}]`))
      .contains(`"code":"bad_call"`)
  })
}

test "a design is only said to have no focus if enough rays get through" with scenarios {
  with_server(() => {
    _ = ask("a", create([front.replace("0.02", "-0.02"), back.replace("10", "11")]))
    expect ask("a", brief_study(`"rays":256`)).contains(`"code":"no_focus"`)
    expect ask("a", brief_study(`"rays":39`)) == too_few_rays(0.0, 39, is_aimed: true)
  })
}

type Slants = List<i8> where 1 <= it.size <= 8

test "a study is refused exactly when a blur counts under 40 at some angle" (
  iris: u8,
  slants: Slants,
  is_aimed: Bool,
) with scenarios {
  // From none of the 100 rays to all of them get through.
  opening = 0.1 + F64(iris) / 20.0
  design = samples.from_radii([(50.0, 3.0, 10.0, 1.5), (0.0, 10.0, opening, 1.0)])
  angles = slants.map(slant => F64(slant) / 2.0)
  beam = `"rays":100,"angles":` + json.encode(angles) + `,"aim":` + "{is_aimed}"
  with_server(() => {
    _ = ask("a", create_design(design))
    blur = json.parse(ask("a", `{"id":3,"call":"blur","design":1,` + beam + "}"))
    counts = blur.at("arrived_by_angle").items().map(count => count.int())
    fewest = counts.min() else panic("there is no angle")
    lines = send("a", [brief_study(beam)])
    if fewest < 40 {
      expect lines
        == [too_few_rays(angles[counts.find(fewest) else panic("it's there")], fewest, is_aimed)]
    } else {
      expect lines.map(kind) == ["started", "ranking", "finished"]
    }
  })
}

fn set_f_number(handle: Int, f_number: F64) -> Text {
  `{"id":8,"call":"set_f_number","design":` + "{handle}" + `,"f_number":` + "{f_number}}"
}

fn focus(handle: Int) -> Text { `{"id":3,"call":"focus","design":` + "{handle}}" }

fn float(line: Str, name: Str) -> F64 { json.parse(line).at(name).float() }

fn code(line: Str) -> Text { json.parse(line).at("code").text() }

// Returns the f-number that an `out_of_reach` ends with.
fn nearest(line: Str) -> F64 {
  expect code(line) == "out_of_reach"
  json.parse(line).at("message").text().words().last()?.to_float() else panic("it gives no number")
}

const readme_back = `{"curvature":0,"gap":98,"opening":11,"index":1}`

test "setting an f-number gives a new handle, and the old one keeps its design" with scenarios {
  with_server(() => {
    _ = ask("a", create([front, readme_back]))
    expect ask("a", set_f_number(1, 20.0))
      == `{"type":"f_number_set","id":8,"design":2,"stop":0,"opening":5}`
    expect float(ask("a", focus(1)), "f_number") == 10.0

    _ = ask("a", release_first)
    expect ask("a", focus(2))
      == `{"type":"focus","id":3,"focal_length":100,"back_focus":98,"stop":0,"f_number":20}`
    blur = json.parse(ask("a", `{"id":3,"call":"blur","design":2}`))
    expect blur.at("light_by_angle").items().list()[0].float().is_near(19.635, 0.0005)
  })
}

test "an f-number out of reach changes nothing, and the nearest can be asked for" with scenarios {
  with_server(() => {
    _ = ask("a", create([front, readme_back]))
    expect float(ask("a", set_f_number(1, 9.0)), "opening").is_near(11.1111, 0.00005)
    fastest = nearest(ask("a", set_f_number(2, 8.0)))
    expect fastest.is_near(8.909, 0.0005)
    expect ask("a", set_f_number(2, 200_000.0))
      == `{"type":"error","id":8,"code":"out_of_reach",`
        + `"message":"the nearest f-number that the stop can reach is 100000"}`
    expect float(ask("a", focus(2)), "f_number").is_near(9.0, 9e-9)
    expect number(ask("a", set_f_number(2, fastest)), "design") == 3
  })
}

test "setting an f-number doesn't disturb a study of the old design" with scenarios {
  with_server(() => {
    alone = replies_to(5, send("alone", [create([front, back]), study(5, 20)]))
    lines = send("a", [create([front, back]), study(5, 20), set_f_number(1, 20.0)])
    set = lines.find_where(line => kind(line) == "f_number_set") else panic("it wasn't set")
    expect set < lines.size - 5  // The study was still running.
    expect replies_to(5, lines) == alone
  })
}

test "setting an f-number is refused for the first of its faults" with scenarios {
  with_server(() => {
    window = samples.from_radii([(0.0, 5.0, 10.0, 1.5), (0.0, 5.0, 10.0, 1.0)])
    _ = send("a", [create([front, readme_back]), create_design(window)])
    for handle in [1, 2, 999] {
      start = `{"id":8,"call":"set_f_number","design":` + "{handle}"
      expect code(ask("a", start + "}")) == "bad_call"
      for bad in ["0", "-0.0", "-8", `"8"`, "null", "true", "1e999", `"Infinity"`, `8,"stop":0`] {
        expect code(ask("a", start + `,"f_number":` + bad + "}")) == "bad_call"
      }
    }

    expect code(ask("a", set_f_number(999, 8.0))) == "no_such_design"
    expect code(ask("b", set_f_number(1, 20.0))) == "no_such_design"
    expect code(ask("a", set_f_number(2, 8.0))) == "no_focus"
    expect number(ask("a", set_f_number(1, 20.0)), "design") == 3
  })
}

test "setting an f-number needs room for a design, but other faults come first" with scenarios {
  with_server(() => {
    line = create([front, readme_back])
    _ = send("a", List.filled(255, line[..]))
    _ = ask("a", create([back]))
    expect code(ask("a", set_f_number(256, 20.0))) == "no_focus"
    expect code(ask("a", set_f_number(1, 8.0))) == "out_of_reach"
    expect code(ask("a", set_f_number(1, 20.0))) == "too_many_designs"
    expect float(ask("a", focus(1)), "f_number") == 10.0

    _ = ask("a", release_first)
    expect number(ask("a", set_f_number(2, 20.0)), "design") == 257
  })
}

type Few = Int where 1 <= it <= 3

data StudyOrder {
  handle: Few,
  seed: Int,
  trials: Few,
  report_every: Few,
  is_front_sloppy: Bool,
  is_aimed: Bool,
}

type Action =
  | create(Few)
  | release(Few)
  | focus(Few)
  | set_f_number(Few, Few)
  | blur(Few)
  | study(StudyOrder)

type Actions = List<Action> where it.size <= 8

fn design_of(strength: Few) -> Design {
  samples.from_radii([(56.0 - 3.0 * F64(strength), 3.0, 10.0, 1.5), (0.0, 98.0, 10.0, 1.0)])
}

// The first of these, f/8, is too fast for all of those designs.
fn f_number_at(click: Few) -> F64 { 4.0 + 4.0 * F64(click) }

fn StudyOrder.tolerances(self) -> List<Tolerances> {
  sloppy = Tolerances { curvature: 0.004, decenter: 0.5 }
  if @is_front_sloppy { [sloppy, Tolerances {}] } else { [Tolerances {}, sloppy] }
}

fn Action.line(self, id: Int) -> Text {
  fields = match self {
    :create(strength) => "'create','surfaces':{json.encode(design_of(strength).surfaces)}"
    :release(handle) => "'release','design':{handle}"
    :focus(handle) => "'focus','design':{handle}"
    :set_f_number(handle, click) =>
      "'set_f_number','design':{handle},'f_number':{f_number_at(click)}"
    :blur(handle) => "'blur','design':{handle},'rays':5,'angles':[1,0],'aim':false"
    :study(order) =>
      "'study','design':{order.handle},'seed':{order.seed},'trials':{2 * order.trials},"
        + "'report_every':{order.report_every},'rays':40,'aim':{order.is_aimed},'max_blur':0.003,"
        + "'tolerances':{json.encode(order.tolerances())}"
  }

  "\{'id':{id},'call':{fields}}".replace("'", `"`)
}

// Compares a study's replies with its trials, run one by one with no session or batches.
fn expect_study(lines: [Text], design: Design, order: StudyOrder) {
  goal = Goal { max_blur: 0.003, min_light_percent: 90 }
  plan = Plan.of(
    design,
    Beam.new(design, 40, [0.0], order.is_aimed),
    order.tolerances(),
    order.seed,
    goal,
  )
  trials = List.filled_by(2 * order.trials, i => plan.run_trial(i))
  stops = List
    .filled_by(trials.size, i => i + 1)
    .filter(tried => tried % order.report_every == 0 or tried == trials.size)

  expect lines.map(kind).join(" ")
    == "started ranking " + "progress ".repeat(stops.size - 1) + "finished"
  expect json.parse(lines[0]).at("nominal_blur").float() == plan.nominal_blur
  expect json.parse(lines[1]).at("surfaces").items().map(entry => entry.at("surface").int())
    == if order.is_front_sloppy { [0, 1] } else { [1, 0] }

  for i, tried in stops {
    (line, so_far) = (lines[2 + i], trials[..tried])
    expect number(line, "tried") == tried
    for verdict in trial.Verdict.all {
      expect number(line, verdict.name) == so_far.count(one => one.verdict == verdict)
    }

    rays = json.parse(line).at("rays")
    expect rays.at("launched").int() == 40 * tried
    expect rays.at("arrived").int() == so_far.sum(one => one.rays.arrived)
    expect rays.at("blocked").int() == so_far.sum(one => one.rays.blocked)
  }
}

// The model of a connection is a list of its designs, with none for one that was released.
fn expect_replies(lines: [Text], actions: [Action]) {
  var designs = List<Design?>()
  for id, action in actions {
    replies = replies_to(id, lines)
    handle: Int = match action {
      :create(strength) => {
        designs.push(design_of(strength))
        designs.size
      }
      :release(named) | :focus(named) | :set_f_number(named, _) | :blur(named) => named
      :study(order) => order.handle
    }

    first = json.parse(replies[0])
    held = if handle <= designs.size { designs[handle - 1] } else { none }
    design = held else {
      expect replies.size == 1 and first.at("code").text() == "no_such_design"
      continue
    }

    match action {
      :create(_) => expect replies.map(kind) == ["created"] and first.at("design").int() == handle
      :release(_) => {
        expect replies.map(kind) == ["released"] and first.at("design").int() == handle
        designs[handle - 1] = none
      }
      :focus(_) => {
        expect replies.map(kind) == ["focus"]
        expect first.at("focal_length").float() == paraxial.focus(design)?.focal_length
        expect first.at("f_number").float() == paraxial.focus(design)?.f_number
      }
      :set_f_number(_, 1) => expect replies.map(code) == ["out_of_reach"]
      :set_f_number(_, click) => {
        // The stop is the first surface, so its opening is the beam's width.
        focal_length = 2.0 / design.surfaces[0].curvature
        opening = first.at("opening").float()
        expect replies.map(kind) == ["f_number_set"] and first.at("stop").int() == 0
        expect opening.is_near(focal_length / f_number_at(click), 1e-12)

        var surfaces = design.surfaces
        surfaces[0] = Surface { ..surfaces[0], opening }
        designs.push(Design { surfaces })
        expect first.at("design").int() == designs.size
      }
      :blur(_) => {
        expect replies.map(kind) == ["blur"]
        expect first.at("at_sensor").at("blur_by_angle").items().map(blur => blur.float())
          == spot.measure(design, Beam.new(design, 5, [1.0, 0.0])).at_sensor?.blur_by_angle
      }
      :study(order) => expect_study(replies, design, order)
    }
  }

  // Calls are first answered in order, and no reply has any other id.
  expect Set.of(lines.map(line => number(line, "id"))).keys()
    == List.filled_by(actions.size, id => id)
}

test "clients that call at once each agree with a plain model" (
  clients: [(Few, StudyOrder, Actions); 2],
) with scenarios {
  scripts = clients.map(((strength, order, rest)) => {
    opening: List<Action> = [:create(strength), :create(2), :study(order)]
    opening + rest
  })

  with_server(() => {
    seen = tasks.map_index(scripts.size, i => {
      calls = List.filled_by(scripts[i].size, id => scripts[i][id].line(id))
      send("client-{i}", calls.map(call => call[..]))
    })

    for i, lines in seen { expect_replies(lines, scripts[i]) }
  })
}
