// The protocol's messages, each of which is one line of JSON.
import json
import ./boards { max_name_size }
import ./handles { Count }
import ./messages { Issued, Operand, Reply, Request, SentCall, Violation }
import ./methods { max_timeout, Method }
import ./values { Answer, CallId, Cause, Failure, HandleId, Limit }

// JavaScript reads any integer up to this one exactly.
const max_number = (1 << 53) - 1

const short_of_memory = "the server is short of memory"

pub fn parse(line: [u8]) -> Request fails json.Error {
  document = json.parse(line)
  message = document.root()
  if message.get("release") is some(handle) {
    message.deny_unknown_names(["release", "count"])
    count = message.at("count").opt_int(1, max_number) else 1
    return :release(parse_handle(handle), Count(count))
  }

  if message.get("forget") is some(ids) {
    message.deny_unknown_names(["forget"])
    return :forget(ids.list(f: parse_call_id))
  }

  message.deny_unknown_names(["id", "on", "method", "args"])
  :call(SentCall {
    id: parse_call_id(message.at("id")),
    target: parse_target(message.at("on")),
    method: Method.from_name(message.at("method").text()),
    args: message.at("args").opt_list(f: parse_argument) else [],
  })
}

fn parse_call_id(node: json.Node) -> CallId fails json.Error { CallId(node.int(1, max_number)) }

fn parse_handle(node: json.Node) -> HandleId fails json.Error { HandleId(node.int(1, max_number)) }

fn parse_target(node: json.Node) -> Operand fails json.Error {
  if node.get("each") is some(id) {
    node.deny_unknown_names(["each"])
    return :each(parse_call_id(id))
  }

  if node.value() is :object(_) { return parse_reference(node) }
  if node.as_text() != "root" {
    fail node.error("must be \"root\", a result, a handle or each")
  }

  :root
}

fn parse_argument(node: json.Node) -> Operand fails json.Error {
  match node.value() {
    :object(_) => parse_reference(node)
    :text(text) => :literal(:text(text))
    :bool(flag) => :literal(:flag(flag))
    else => :literal(if node.as_int() is some(number) { :number(number) } else { :other })
  }
}

fn parse_reference(node: json.Node) -> Operand fails json.Error {
  if node.get("handle") is some(handle) {
    node.deny_unknown_names(["handle"])
    return :handle(parse_handle(handle))
  }

  node.deny_unknown_names(["result"])
  :result(parse_call_id(node.at("result")))
}

pub fn encode(reply: Reply) -> Text {
  message = match reply {
    :answer(id, answer) => json.object().put("id", Int(id)).raw("ok", encode_answer(answer))
    :failure(id, failure) => json.object().put("id", Int(id)).object("error", describe(failure))
    :released(handle, left) => json.object().put("released", Int(handle)).put("left", left)
    :not_released(handle, left) => json.object().put("not_released", Int(handle)).put("left", left)
  }

  message.finish() + "\n"
}

// The last line of a connection that the server ends.
pub fn encode_goodbye(code: Str, message: Str) -> Text {
  json.object().text("closing", code).text("message", message).finish() + "\n"
}

pub fn encode_violation(violation: Violation) -> Text {
  match violation {
    :id_not_increasing => encode_goodbye("bad_message", "a call's id must be larger than the last")
    :too_many_results => encode_goodbye("over_limit", describe_limit(:results))
    :out_of_memory => encode_goodbye("over_limit", short_of_memory)
  }
}

fn encode_answer(answer: Answer<Issued>) -> Text {
  match answer {
    :text(text) => json.quote(text)
    :flag(flag) => json.encode(flag)
    :object(issued) => encode_object(issued)
    :list(objects) => "[{objects.map(encode_object).join(",")}]"
    :each(entries) => "[{entries.map(encode_answer).join(",")}]"
  }
}

fn encode_object(issued: Issued) -> Text {
  Issued { handle, kind, name } = issued
  json.object().put("handle", Int(handle)).text("type", kind.name).text("name", name).finish()
}

fn describe(failure: Failure) -> json.Writer {
  (code, message) = explain(failure.cause)
  json.object().text("code", code).text("message", message).put("origin", Int(failure.origin))
}

// Returns a code for programs, and a message for people.
fn explain(cause: Cause) -> (Text, Text) {
  match cause {
    :no_such_handle(handle) => ("no_such_handle", "you don't hold handle {Int(handle)}")
    :no_such_result(id) =>
      ("no_such_result", "call {Int(id)} wasn't sent earlier, or was forgotten")
    :not_an_object => ("wrong_type", "the target isn't an object")
    :not_a_list => ("wrong_type", "the target isn't a list of objects")
    :no_such_method(kind) => ("no_such_method", "this {kind.name} has no such method")
    :wait_on_each => ("no_such_method", "a wait can't be aimed at each object in a list")
    :wrong_arguments(signature) => ("wrong_type", "the arguments must be {signature}")
    :bad_name => ("bad_value", "a name has 1 to {max_name_size} bytes and no control characters")
    :bad_timeout => ("bad_value", "a timeout is 0 to {max_timeout.ms()} milliseconds")
    :name_taken(kind) => ("name_taken", "another {kind.name} has that name")
    :not_found(kind) => ("not_found", "no {kind.name} has that name")
    :timed_out(kind) => ("timed_out", "no {kind.name} with that name appeared in time")
    :removed => ("removed", "that column or its board has been removed")
    :no_parent => ("removed", "the target isn't in anything")
    :over_limit(limit) => ("over_limit", describe_limit(limit))
    :out_of_memory => ("over_limit", short_of_memory)
  }
}

fn describe_limit(limit: Limit) -> Text { "the limit is {limit.max} {limit.what}" }
