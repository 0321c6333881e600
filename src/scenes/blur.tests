// What a `blur` replies.
import json
import server/scenarios
import ../main { ask, with_server }
import ../samples { singlet }
import ../wire { blur, create }

test "blur counts the rays, and measures at the sensor and at the best focus" with scenarios {
  with_server(() => {
    _ = ask("a", create(singlet()))
    reply = json.parse(ask("a", blur(1)))
    expect reply.at("rays").at("launched").int() == 2000
    expect reply.at("rays").at("arrived").int() == 2000
    expect reply.at("at_sensor").at("distance").float() == 98.0
    expect reply.at("at_best_focus").at("distance").float().is_near(97.8, 0.05)
    expect reply.at("at_best_focus").at("blur").float().is_near(0.0024, 0.0001)
  })
}

test "blur is null if the rays are blocked" with scenarios {
  with_server(() => {
    _ = ask("a", create(samples.from_radii([(50.0, 3.0, 10.0, 1.5), (0.0, 98.0, 0.01, 1.0)])))
    expect ask("a", blur(1).set("rays", 10).set("angles", [0, 1]).set("aim", false))
      == `{"type":"blur","id":4,"rays":{"launched":20,"arrived":0,"blocked":20,"reflected":0},`
        + `"arrived_by_angle":[0,0],"light_by_angle":[0,0],"at_sensor":null,"at_best_focus":null}`
  })
}

test "an aimed blur finds the light of a pinhole that the wide beam misses" with scenarios {
  with_server(() => {
    _ = ask("a", create(samples.singlet_with_iris(0.001)))
    expect ask("a", blur(1).set("rays", 10_000).set("aim", false))
      .contains(`"arrived_by_angle":[0],"light_by_angle":[0]`)

    aimed = json.parse(ask("a", blur(1).set("rays", 256).set("aim", true)))
    expect aimed.at("rays").at("launched").int() == 256
      and aimed.at("rays").at("arrived").int() >= 205
    expect aimed.at("light_by_angle").items().list()[0].float().is_near(1.014e-6, 2e-8)
  })
}
