// Compares the whole server with a plain model, on generated calls from two clients at once.
import json
import tasks
import server/scenarios
import ../beam { Beam }
import ../design { Design, Surface }
import ../main { send, with_server }
import ../paraxial
import ../samples
import ../spot
import ../tolerance { Tolerances }
import ../trial
import ../wire {
  TestCall, blur, code, create, focus, kind, number, release, replies_to, set_f_number, study,
}

type Few = Int where 1 <= it <= 3

data StudyOrder {
  handle: Few,
  seed: Int,
  trials: Few,
  report_every: Few,
  is_front_sloppy: Bool,
  is_aimed: Bool,
}

type Action =
  | create(Few)
  | release(Few)
  | focus(Few)
  | set_f_number(Few, Few)
  | blur(Few)
  | study(StudyOrder)

type Actions = List<Action> where it.size <= 8

fn design_of(strength: Few) -> Design {
  samples.from_radii([(56.0 - 3.0 * F64(strength), 3.0, 10.0, 1.5), (0.0, 98.0, 10.0, 1.0)])
}

// The first of these, f/8, is too fast for all of those designs.
fn f_number_at(click: Few) -> F64 { 4.0 + 4.0 * F64(click) }

fn StudyOrder.tolerances(self) -> List<Tolerances> {
  sloppy = Tolerances { curvature: 0.004, decenter: 0.5 }
  if @is_front_sloppy { [sloppy, Tolerances {}] } else { [Tolerances {}, sloppy] }
}

fn Action.call(self) -> TestCall {
  match self {
    :create(strength) => create(design_of(strength))
    :release(handle) => release(handle)
    :focus(handle) => focus(handle)
    :set_f_number(handle, click) => set_f_number(handle, f_number_at(click))
    :blur(handle) => blur(handle).set("rays", 5).set("angles", [1, 0]).set("aim", false)
    :study(order) => study(order.handle, 2 * order.trials)
      .set("seed", order.seed)
      .set("report_every", order.report_every)
      .set("rays", 40)
      .set("aim", order.is_aimed)
      .set("max_blur", 0.003)
      .set("tolerances", order.tolerances())
  }
}

// Compares a study's replies with its trials, run one by one with no session or batches.
fn expect_study(lines: [Text], design: Design, order: StudyOrder) {
  plan = samples.plan(
    design,
    order.tolerances(),
    rays: 40,
    is_aimed: order.is_aimed,
    max_blur: 0.003,
    seed: order.seed,
  )
  trials = List.filled_by(2 * order.trials, i => plan.run_trial(i))
  stops = List
    .filled_by(trials.size, i => i + 1)
    .filter(tried => tried % order.report_every == 0 or tried == trials.size)

  expect lines.map(kind).join(" ")
    == "started ranking " + "progress ".repeat(stops.size - 1) + "finished"
  expect json.parse(lines[0]).at("nominal_blur").float() == plan.nominal_blur
  expect json.parse(lines[1]).at("surfaces").items().map(entry => entry.at("surface").int())
    == if order.is_front_sloppy { [0, 1] } else { [1, 0] }

  for i, tried in stops {
    (line, so_far) = (lines[2 + i], trials[..tried])
    expect number(line, "tried") == tried
    for verdict in trial.Verdict.all {
      expect number(line, verdict.name) == so_far.count(one => one.verdict == verdict)
    }

    rays = json.parse(line).at("rays")
    expect rays.at("launched").int() == 40 * tried
    expect rays.at("arrived").int() == so_far.sum(one => one.rays.arrived)
    expect rays.at("blocked").int() == so_far.sum(one => one.rays.blocked)
  }
}

// The model of a connection is a list of its designs, with none for one that was released.
fn expect_replies(lines: [Text], actions: [Action]) {
  var designs = List<Design?>()
  for id, action in actions {
    replies = replies_to(id, lines)
    handle: Int = match action {
      :create(strength) => {
        designs.push(design_of(strength))
        designs.size
      }
      :release(named) | :focus(named) | :set_f_number(named, _) | :blur(named) => named
      :study(order) => order.handle
    }

    first = json.parse(replies[0])
    held = if handle <= designs.size { designs[handle - 1] } else { none }
    design = held else {
      expect replies.size == 1 and first.at("code").text() == "no_such_design"
      continue
    }

    match action {
      :create(_) => expect replies.map(kind) == ["created"] and first.at("design").int() == handle
      :release(_) => {
        expect replies.map(kind) == ["released"] and first.at("design").int() == handle
        designs[handle - 1] = none
      }
      :focus(_) => {
        expect replies.map(kind) == ["focus"]
        expect first.at("focal_length").float() == paraxial.focus(design)?.focal_length
        expect first.at("f_number").float() == paraxial.focus(design)?.f_number
      }
      :set_f_number(_, 1) => expect replies.map(code) == ["out_of_reach"]
      :set_f_number(_, click) => {
        // The stop is the first surface, so its opening is the beam's width.
        focal_length = 2.0 / design.surfaces[0].curvature
        opening = first.at("opening").float()
        expect replies.map(kind) == ["f_number_set"] and first.at("stop").int() == 0
        expect opening.is_near(focal_length / f_number_at(click), 1e-12)

        var surfaces = design.surfaces
        surfaces[0] = Surface { ..surfaces[0], opening }
        designs.push(Design { surfaces })
        expect first.at("design").int() == designs.size
      }
      :blur(_) => {
        expect replies.map(kind) == ["blur"]
        expect first.at("at_sensor").at("blur_by_angle").items().map(item => item.float())
          == spot.measure(
            design,
            Beam.new(design, 5, [1.0, 0.0], is_aimed: false),
          ).at_sensor?.blur_by_angle
      }
      :study(order) => expect_study(replies, design, order)
    }
  }

  // Calls are first answered in order, and no reply has any other id.
  expect Set.of(lines.map(line => number(line, "id"))).keys()
    == List.filled_by(actions.size, id => id)
}

test "clients that call at once each agree with a plain model" (
  clients: [(Few, StudyOrder, Actions); 2],
) with scenarios {
  scripts = clients.map(((strength, order, rest)) => {
    opening: List<Action> = [:create(strength), :create(2), :study(order)]
    opening + rest
  })

  with_server(() => {
    seen = tasks.map_index(scripts.size, i => {
      calls = List.filled_by(scripts[i].size, id => scripts[i][id].call().set("id", id))
      send("client-{i}", calls)
    })

    for i, lines in seen { expect_replies(lines, scripts[i]) }
  })
}
