// Writes calls and reads replies, for tests. It uses none of protocol.stet's types, so a field that
// is renamed there is noticed.
import json { Json }
import ./design { Design }
import ./samples

// A call's fields, each as JSON.
pub data TestCall { fields: Map<Text, Text> = Map() }

// Adds a field, or replaces it.
pub fn TestCall.set<T: Json>(take self, name: Str, value: T) -> TestCall {
  @set_json(name, json.encode(value))
}

// Sets a field to exactly this text, which needn't be a value that the server accepts.
pub fn TestCall.set_json(take self, name: Str, text: Str) -> TestCall {
  @fields[name] = text
  self
}

pub fn TestCall.line(self) -> Text {
  `{` + @fields.map((name, value) => "{json.quote(name)}:{value}").join(",") + "}\n"
}

pub fn bare_call(name: Str, id: Int) -> TestCall {
  TestCall {}.set("id", id).set_json("call", json.quote(name))
}

// Each kind of call has an id of its own, so that its replies can be picked out.

pub fn create(design: Design) -> TestCall {
  bare_call("create", id: 1).set("surfaces", design.surfaces)
}

pub fn release(handle: Int) -> TestCall { bare_call("release", id: 2).set("design", handle) }

pub fn focus(handle: Int) -> TestCall { bare_call("focus", id: 3).set("design", handle) }

pub fn blur(handle: Int) -> TestCall { bare_call("blur", id: 4).set("design", handle) }

// It has only the fields that a study needs, and its lenses have no errors.
pub fn study(handle: Int, trials: Int = 1) -> TestCall {
  bare_call("study", id: 5)
    .set("design", handle)
    .set("seed", 1)
    .set("trials", trials)
    .set("max_blur", 1)
    .set_json("tolerances", `[{}]`)
}

pub fn cancel(number: Int) -> TestCall { bare_call("cancel", id: 7).set("study", number) }

pub fn set_f_number(handle: Int, f_number: F64) -> TestCall {
  bare_call("set_f_number", id: 8).set("design", handle).set("f_number", f_number)
}

// Gives a study settings by which some snug singlets pass and some don't.
pub fn TestCall.sloppy(take self) -> TestCall {
  @set("seed", 7).set("rays", 48).set("max_blur", 0.003).set("tolerances", [samples.sloppy])
}

pub fn kind(line: Str) -> Text { json.parse(line).at("type").text() }

pub fn code(line: Str) -> Text { json.parse(line).at("code").text() }

pub fn number(line: Str, name: Str) -> Int { json.parse(line).at(name).int() }

pub fn float(line: Str, name: Str) -> F64 { json.parse(line).at(name).float() }

pub fn replies_to(id: Int, lines: [Text]) -> List<Text> {
  lines.filter(line => number(line, "id") == id)
}
