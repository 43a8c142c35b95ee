// What the scenes in this folder share. A scene runs the real main on a simulated network and
// clock, so a wait takes no time and a race can be repeated.
import json
import server/scenarios { write_bytes }
import /src/main

pub fn with_server(scenario: fn()) {
  scenarios.run(main.main, settings: ["--listen", "127.0.0.1:8090"], scenario)
}

// Sends the lines in one write on the named connection, which stays open, and returns the lines
// that arrive within a second.
pub fn send(connection: Str, lines: [Str]) -> List<Text> {
  reply = write_bytes(connection, lines.map(line => "{line}\n").join(""), 1s)
  reply.bytes().utf8_lossy().lines().map(line => "{line}")
}

// The same, with each answer in outline.
pub fn ask(connection: Str, lines: [Str]) -> List<Text> {
  send(connection, lines).map(line => outline(line))
}

// Makes one call that returns a list, and returns the names in it.
pub fn names(connection: Str, line: Str) -> List<Text> {
  json.parse(send(connection, [line])[0]).at("ok").list(f: item => "{item.at("name").text()}")
}

pub fn call(id: Int, on: Str, method: Str, args: Str = "") -> Text {
  `{"id":` + "{id}" + `,"on":` + on + `,"method":"` + method + `","args":[` + args + "]}"
}

pub const root = `"root"`

pub fn result_of(id: Int) -> Text { json.object().put("result", id).finish() }

pub fn handle(number: Int) -> Text { json.object().put("handle", number).finish() }

pub fn each_of(id: Int) -> Text { json.object().put("each", id).finish() }

pub fn forget(ids: [Int]) -> Text { json.object().ints("forget", ids).finish() }

pub fn release(number: Int, count: Int? = none) -> Text {
  message = json.object().put("release", number)
  if count is some(given) { message.put("count", given).finish() } else { message.finish() }
}

// The reply to a release that leaves no reference.
pub fn released(number: Int) -> Text {
  json.object().put("released", number).put("left", 0).finish()
}

pub fn handle_in(reply: Str) -> Int { json.parse(reply).at("ok").at("handle").int() }

// Shortens an answer to `3 card Ship`, `4 "Ship"`, `5 not_found from 2` or `6 [Ship, Test]`.
pub fn outline(line: Str) -> Text {
  message = json.parse(line)
  id = message.at("id").as_int() else return line
  if message.root().get("error") is some(error) {
    return "{id} {error.at("code").text()} from {error.at("origin").int()}"
  }

  value = message.at("ok")
  kind = value.at("type").as_text() else return "{id} {outline_entry(value)}"
  "{id} {kind} {value.at("name").text()}"
}

fn outline_entry(value: json.Node) -> Text {
  if value.at("name").as_text() is some(name) { return name }
  if not value.json().starts_with("[") { return value.json() }
  "[{value.list(f: outline_entry).join(", ")}]"
}
