test "what isn't a message is refused" {
  line = each(
    "",
    "[]",
    `{}`,
    `{"id":0,"on":"root","method":"boards"}`,
    `{"id":1.5,"on":"root","method":"boards"}`,
    `{"id":9007199254740992,"on":"root","method":"boards"}`,
    `{"id":1,"id":2,"on":"root","method":"boards"}`,
    `{"id":1,"method":"boards"}`,
    `{"id":1,"on":"board","method":"boards"}`,
    `{"id":1,"on":{"result":1,"handle":1},"method":"boards"}`,
    `{"id":1,"on":"root","method":"boards","arguments":[]}`,
    `{"id":1,"on":"root","method":"open_board","args":"Launch"}`,
    `{"id":1,"on":"root","method":"open_board","args":[{"name":"Launch"}]}`,
    `{"id":2,"on":{"each":1,"result":1},"method":"get_name"}`,
    `{"id":2,"on":{"each":0},"method":"get_name"}`,
    `{"id":2,"on":{"each":{"result":1}},"method":"get_name"}`,
    `{"id":2,"on":"root","method":"open_board","args":[{"each":1}]}`,
    `{"release":1,"count":0}`,
    `{"release":1,"count":-1}`,
    `{"release":1,"forget":[1]}`,
    `{"forget":1}`,
  )
  expect parse(line) fails _
}

test "an unknown method or a value that no method takes fails only its own call" {
  :call(call) = parse(`{"id":1,"on":"root","method":"fly","args":[null,[1],1.5,1e99]}` + "\r")
    else panic("not a call")
  expect call.method is none
  expect call.args == List.filled(4, Operand.literal(:other))
}

test "no JSON in a call makes the parser panic" (target: json.Sample, args: json.Sample) {
  message = json.object().put("id", 1).text("method", "rename")
  _ = parse(message.put("on", target.tree()).put("args", args.tree()).finish()) catch _ { return }
}

test "a name reads back from one line, whatever is in it" (name: Text) {
  line = encode(:answer(CallId(1), :object(Issued { handle: HandleId(1), kind: :card, name })))
  expect line.count("\n") == 1
  expect json.parse(line).at("ok").at("name").text() == name
}

test "an id can be as large as 2^53 - 1" {
  line = `{"id":9007199254740991,"on":{"result":9007199254740990},"method":"get_name"}`
  expect parse(line) is :call(call) and Int(call.id) == 9_007_199_254_740_991
}

fn code_of(cause: Cause) -> Text {
  line = encode(:failure(CallId(2), Failure { origin: CallId(1), cause }))
  json.parse(line).at("error").at("code").text()
}

// The other codes are compared with the model.
test code_of {
  :bad_name             => "bad_value"
  :bad_timeout          => "bad_value"
  :over_limit(:objects) => "over_limit"
  :out_of_memory        => "over_limit"
}

expect encode_violation(:too_many_results).starts_with(`{"closing":"over_limit"`)
expect encode_violation(:out_of_memory).starts_with(`{"closing":"over_limit"`)
