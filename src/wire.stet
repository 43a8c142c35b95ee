// The protocol's messages, each of which is one line of JSON.
import json
import ./boards { max_name_size }
import ./values { CallId, Cause, Failure, Named, Value }

// JavaScript reads any integer up to this one exactly.
const max_call_id = (1 << 53) - 1

pub data Request { id: CallId, method: Text, args: List<Value> }

pub type Reply = answer(CallId, Named) | failure(CallId, Failure)

pub fn parse(line: [u8]) -> Request fails json.Error {
  document = json.parse(line)
  message = document.root()
  message.deny_unknown_names(["id", "on", "method", "args"])
  if message.at("on").as_text() != "root" { fail message.at("on").error("must be \"root\"") }
  Request {
    id: CallId(message.at("id").int(1, max_call_id)),
    method: message.at("method").text(),
    args: message.at("args").opt_list(f: parse_argument) else [],
  }
}

fn parse_argument(node: json.Node) -> Value fails json.Error {
  if node.as_text() is some(text) { :text(text) } else { :other }
}

pub fn encode(reply: Reply) -> Text {
  message = match reply {
    :answer(id, named) => json.object().put("id", Int(id)).object("ok", describe_object(named))
    :failure(id, failure) => json.object().put("id", Int(id)).object("error", describe(failure))
  }

  message.finish() + "\n"
}

// The last line of a connection that the server ends.
pub fn encode_goodbye(code: Str, message: Str) -> Text {
  json.object().text("closing", code).text("message", message).finish() + "\n"
}

fn describe_object(named: Named) -> json.Writer {
  json.object().text("type", named.object.kind.name).text("name", named.name)
}

fn describe(failure: Failure) -> json.Writer {
  (code, message) = explain(failure.cause)
  json.object().text("code", code).text("message", message).put("origin", Int(failure.origin))
}

// Returns a code for programs, and a message for people.
fn explain(cause: Cause) -> (Text, Text) {
  match cause {
    :no_such_method(kind) => ("no_such_method", "this {kind.name} has no such method")
    :wrong_arguments => ("wrong_type", "the arguments must be (text)")
    :bad_name => ("bad_value", "a name has 1 to {max_name_size} bytes and no control characters")
    :name_taken(kind) => ("name_taken", "another {kind.name} has that name")
  }
}
