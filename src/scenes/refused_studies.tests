// When a study is refused, and for which of its faults.
import json
import server/scenarios
import ../main { ask, send, with_server }
import ../samples { singlet }
import ../wire { blur, code, create, float, kind, number, study }

fn too_few_rays(angle: F64, arrived: Int, is_aimed: Bool) -> Text {
  `{"type":"error","id":5,"code":"too_few_rays","message":"`
    + "at angle {angle}, {arrived} of the rays arrived and a study needs 40, "
    + if is_aimed { `so raise \"rays\""}` } else { `so raise \"rays\" or set \"aim\" to true"}` }
}

test "a study is refused if it couldn't mean anything" with scenarios {
  with_server(() => {
    _ = ask("a", create(samples.diverging()))
    asked = study(1, trials: 10).sloppy()
    expect code(ask("a", asked)) == "no_focus"
    expect ask("a", asked.set("trials", 0)).contains("must be 1 to 10000000")
    expect ask("a", asked.set_json("tolerances", `[{"decenter":-0.4}]`))
      .contains("must be 0 to 100")
    expect ask("a", asked.set_json("tolerances", `[{},{},{}]`)).contains("each of the 2 surfaces")
  })
}

test "a study with several faults is refused for the first of them" with scenarios {
  with_server(() => {
    _ = ask("a", create(singlet()))
    few_rays = study(1).set("rays", 39)
    three_entries = few_rays.set_json("tolerances", `[{},{},{}]`)
    wrong_handle = three_entries.set("design", 2)
    no_trials = wrong_handle.set("trials", 0)
    expect send("a", [no_trials, wrong_handle, three_entries, few_rays]).map(code)
      == ["bad_call", "no_such_design", "bad_call", "too_few_rays"]
  })
}

test "a study is refused if a small iris leaves it a handful of rays" with scenarios {
  with_server(() => {
    asked = study(1).set("angles", [0, 10, 14]).set("rays", 256).set("aim", false)
    expect send("f/11", [create(samples.double_gauss(5.4)), asked])[1..]
      == [too_few_rays(14.0, 4, is_aimed: false)]
    expect send("f/22", [create(samples.double_gauss(2.7)), asked])[1..]
      == [too_few_rays(0.0, 2, is_aimed: false)]
  })
}

test "an aimed study of a small iris starts, if it has 40 rays and some light" with scenarios {
  with_server(() => {
    _ = ask("a", create(samples.double_gauss(5.4)))
    measured = json.parse(ask("a", blur(1).set("angles", [0, 10, 14]).set("aim", true)))
    aimed = study(1).set("angles", [0, 10, 14]).set("aim", true)
    lines = send("a", [aimed])
    expect lines.map(kind) == ["started", "ranking", "finished"]
    expect float(lines[0], "nominal_blur") == measured.at("at_best_focus").at("blur").float()
    expect ask("a", aimed.set("rays", 39)) == too_few_rays(0.0, 39, is_aimed: true)
    expect code(ask("a", study(1).set_json("aim", each("1", `"yes"`)))) == "bad_call"

    cut_off = [create(samples.double_gauss(20.0)), aimed.set("angles", [26])]
    expect send("b", cut_off)[1..] == [too_few_rays(26.0, 0, is_aimed: true)]
  })
}

test "39 arrivals are too few and 40 will do, and a refusal uses no study number" with scenarios {
  with_server(() => {
    _ = ask("a", create(samples.singlet_with_iris(2.5)))
    for (rays, arrived) in [(1955, "[39,41]"), (1960, "[40,41]")] {
      reply = ask("a", blur(1).set("angles", [0, 10]).set("aim", false).set("rays", rays))
      expect reply.contains(`"arrived_by_angle":` + arrived)
    }

    unaimed = study(1).set("angles", [0, 10]).set("aim", false)
    expect ask("a", unaimed.set("rays", 1955)) == too_few_rays(0.0, 39, is_aimed: false)
    lines = send("a", [unaimed.set("rays", 1960)])
    expect lines.map(kind) == ["started", "ranking", "finished"] and number(lines[0], "study") == 1
  })
}

test "39 rays are too few even if all arrive, or no light is asked for" with scenarios {
  with_server(() => {
    _ = ask("a", create(singlet()))
    expect ask("a", study(1).set("rays", 39)) == too_few_rays(0.0, 39, is_aimed: true)
    expect ask("a", study(1).set("rays", 39).set("min_light_percent", 0).set("aim", false))
      == too_few_rays(0.0, 39, is_aimed: false)

    // A tie goes to the first angle listed, and a bad call is told so first.
    expect ask("a", study(1).set("rays", 39).set("angles", [-1.5, 0, 1]).set("aim", false))
      == too_few_rays(-1.5, 39, is_aimed: false)
    expect code(ask("a", study(1).set("rays", 39).set_json("tolerances", `[{},{},{}]`)))
      == "bad_call"
  })
}

test "a design is only said to have no focus if enough rays get through" with scenarios {
  with_server(() => {
    _ = ask("a", create(samples.diverging()))
    expect code(ask("a", study(1).set("rays", 256))) == "no_focus"
    expect ask("a", study(1).set("rays", 39)) == too_few_rays(0.0, 39, is_aimed: true)
  })
}

type Slants = List<i8> where 1 <= it.size <= 8

test "a study is refused exactly when a blur counts under 40 at some angle" (
  iris: u8,
  slants: Slants,
  is_aimed: Bool,
) with scenarios {
  // From none of the 100 rays to all of them get through.
  opening = 0.1 + F64(iris) / 20.0
  design = samples.from_radii([(50.0, 3.0, 10.0, 1.5), (0.0, 10.0, opening, 1.0)])
  angles = slants.map(slant => F64(slant) / 2.0)
  calls = [blur(1), study(1)].map(
    call => call.set("rays", 100).set("angles", angles).set("aim", is_aimed)
  )
  with_server(() => {
    _ = ask("a", create(design))
    counts = json.parse(ask("a", calls[0])).at("arrived_by_angle").items().map(count => count.int())
    fewest = counts.min() else panic("there is no angle")
    lines = send("a", [calls[1]])
    if fewest < 40 {
      expect lines
        == [too_few_rays(angles[counts.find(fewest) else panic("it's there")], fewest, is_aimed)]
    } else {
      expect lines.map(kind) == ["started", "ranking", "finished"]
    }
  })
}
