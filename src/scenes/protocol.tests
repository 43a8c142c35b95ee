// The exact JSON of the messages, and what becomes of a line that breaks the protocol.
import tasks
import server/scenarios { write_bytes }
import ./helpers { ask, call, handle_in, outline, root, send, with_server }
import ./setups { set_up, set_up_with_ship }

with scenarios

test "clients share the boards" {
  with_server(() => {
    create = `{"id":1,"on":"root","method":"create_board","args":["Launch"]}`
    expect send("ann", [create]) == [`{"id":1,"ok":{"handle":1,"type":"board","name":"Launch"}}`]
    expect send("bo", [create]) == [
      `{"id":1,"error":{"code":"name_taken","message":"another board has that name","origin":1}}`,
    ]
  })
}

test "cards are added, renamed, moved and listed" {
  with_server(() => {
    _ = send("ann", [
      `{"id":1,"on":"root","method":"create_board","args":["Launch"]}`,
      `{"id":2,"on":{"handle":1},"method":"add_column","args":["To do"]}`,
      `{"id":3,"on":{"handle":1},"method":"add_column","args":["Done"]}`,
      `{"id":4,"on":{"handle":2},"method":"add_card","args":["Test"]}`,
      `{"id":5,"on":{"handle":3},"method":"add_card","args":["Plan"]}`,
    ])
    expect send("ann", [
      `{"id":6,"on":{"handle":4},"method":"move_to","args":[{"handle":3}]}`,
      `{"id":7,"on":{"handle":4},"method":"rename","args":["Plan"]}`,
      `{"id":8,"on":{"handle":2},"method":"cards"}`,
      `{"id":9,"on":{"handle":3},"method":"cards"}`,
      `{"id":10,"on":{"handle":3},"method":"find_card","args":["Plan"]}`,
      `{"id":11,"on":{"handle":3},"method":"rename","args":["To do"]}`,
      `{"id":12,"on":{"handle":3},"method":"rename","args":["Done"]}`,
      `{"release":5}`,
    ])
      == [
        `{"id":6,"ok":{"handle":4,"type":"card","name":"Test"}}`,
        `{"id":7,"ok":{"handle":4,"type":"card","name":"Plan"}}`,
        `{"id":8,"ok":[]}`,
        `{"id":9,"ok":[{"handle":5,"type":"card","name":"Plan"},{"handle":4,"type":"card","name":"Plan"}]}`,
        `{"id":10,"ok":{"handle":5,"type":"card","name":"Plan"}}`,
        `{"id":11,"error":{"code":"name_taken","message":"another column has that name","origin":11}}`,
        `{"id":12,"ok":{"handle":3,"type":"column","name":"Done"}}`,
        `{"released":5,"left":2}`,
      ]
  })
}

test "of clients that create the same board at once, just one succeeds" {
  with_server(() => {
    create = `{"id":1,"on":"root","method":"create_board","args":["Launch"]}`
    replies = simulate(only: [], () => tasks.map_index(3, i => send("client-{i}", [create])[0]))
    expect replies.count(reply => reply.contains(`"ok"`)) == 1
    expect replies.count(reply => reply.contains(`"name_taken"`)) == 2
  })
}

test "a line that has only partly arrived doesn't delay an answer" {
  with_server(() => {
    _ = write_bytes("bo", call(1, root, "wait_for_board", `"Launch", 60000`) + "\n\{", 1s)
    set_up("ann")
    expect ask("bo", []) == ["1 board Launch"]
    expect ask("bo", [`"id":2,"on":{"result":1},"method":"get_name"}`]) == [`2 "Launch"`]
  })
}

test "a line may have 8192 bytes, and a longer one closes the connection" {
  with_server(() => {
    expect ask("ann", [
      call(1, root, "boards").pad_end(8192),
      call(2, root, "boards").pad_end(8193),
    ]) == ["1 []", `{"closing":"too_long","message":"a line has at most 8192 bytes"}`]
  })
}

test "a line that isn't a message closes the connection, and later lines don't run" {
  with_server(() => {
    create = `{"id":1,"on":"root","method":"create_board","args":["Launch"]}`
    reply = write_bytes("ann", "hello\n{create}\n", 1s)
    expect reply.bytes().starts_with(`{"closing":"bad_message"`)
    expect reply.is_closed()
    expect send("bo", [create])[0].contains(`"ok"`)
  })
}

test "an id that's used again closes the connection" {
  with_server(() => {
    set_up("ann")
    expect send("ann", [call(3, root, "boards"), call(4, root, "boards")])
      == [`{"closing":"bad_message","message":"a call's id must be larger than the last"}`]
  })
}

test "names are compared byte for byte, and half of a surrogate pair becomes U+FFFD" {
  with_server(() => {
    _ = set_up_with_ship("ann")
    replies = send("ann", [
      call(10, root, "create_board", `"\u00e9"`),
      call(11, root, "create_board", `"e\u0301"`),
      call(12, root, "create_board", `"\ud800"`),
      call(13, root, "open_board", `"\ufffd"`),
    ])
    expect replies.map(reply => outline(reply))
      == ["10 board \u{e9}", "11 board e\u{301}", "12 board \u{fffd}", "13 board \u{fffd}"]
    expect handle_in(replies[2]) == handle_in(replies[3])
  })
}
