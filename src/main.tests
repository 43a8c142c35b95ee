// These tests run the real main on a simulated network and clock, so a wait takes no time and a
// race can be repeated.
import tasks
import server/scenarios { checkpoint, send_sigterm, write_bytes }

with scenarios

fn with_server(scenario: fn()) {
  scenarios.run(main, settings: ["--listen", "127.0.0.1:8090"], scenario)
}

// Sends the lines in one write on the named connection, which stays open, and returns the lines
// that arrive within a second.
fn send(connection: Str, lines: [Str]) -> List<Text> {
  reply = write_bytes(connection, lines.map(line => "{line}\n").join(""), 1s)
  reply.bytes().utf8_lossy().lines().map(line => "{line}")
}

test "clients share the boards" {
  with_server(() => {
    create = `{"id":1,"on":"root","method":"create_board","args":["Launch"]}`
    expect send("ann", [create]) == [`{"id":1,"ok":{"handle":1,"type":"board","name":"Launch"}}`]
    expect send("bo", [create]) == [
      `{"id":1,"error":{"code":"name_taken","message":"another board has that name","origin":1}}`,
    ]
  })
}

test "of clients that create the same board at once, just one succeeds" {
  with_server(() => {
    create = `{"id":1,"on":"root","method":"create_board","args":["Launch"]}`
    replies = simulate(only: [], () => tasks.map_index(3, i => send("client-{i}", [create])[0]))
    expect replies.count(reply => reply.contains(`"ok"`)) == 1
    expect replies.count(reply => reply.contains(`"name_taken"`)) == 2
  })
}

test "a handle belongs to its connection, until it's released" {
  with_server(() => {
    _ = send("ann", [`{"id":1,"on":"root","method":"create_board","args":["Launch"]}`])
    expect send("bo", [`{"release":1}`]) == [`{"not_released":1,"left":0}`]
    expect send("ann", [
      `{"release":1,"count":2}`,
      `{"release":1}`,
      `{"id":2,"on":{"handle":1},"method":"get_name"}`,
    ])
      == [
        `{"not_released":1,"left":1}`,
        `{"released":1,"left":0}`,
        `{"id":2,"error":{"code":"no_such_handle","message":"you don't hold handle 1","origin":2}}`,
      ]
  })
}

test "cards are added, renamed, moved and listed" {
  with_server(() => {
    _ = send("ann", [
      `{"id":1,"on":"root","method":"create_board","args":["Launch"]}`,
      `{"id":2,"on":{"handle":1},"method":"add_column","args":["To do"]}`,
      `{"id":3,"on":{"handle":1},"method":"add_column","args":["Done"]}`,
      `{"id":4,"on":{"handle":2},"method":"add_card","args":["Test"]}`,
      `{"id":5,"on":{"handle":3},"method":"add_card","args":["Plan"]}`,
    ])
    expect send("ann", [
      `{"id":6,"on":{"handle":4},"method":"move_to","args":[{"handle":3}]}`,
      `{"id":7,"on":{"handle":4},"method":"rename","args":["Plan"]}`,
      `{"id":8,"on":{"handle":2},"method":"cards"}`,
      `{"id":9,"on":{"handle":3},"method":"cards"}`,
      `{"id":10,"on":{"handle":3},"method":"find_card","args":["Plan"]}`,
      `{"id":11,"on":{"handle":3},"method":"rename","args":["To do"]}`,
      `{"id":12,"on":{"handle":3},"method":"rename","args":["Done"]}`,
      `{"release":5}`,
    ])
      == [
        `{"id":6,"ok":{"handle":4,"type":"card","name":"Test"}}`,
        `{"id":7,"ok":{"handle":4,"type":"card","name":"Plan"}}`,
        `{"id":8,"ok":[]}`,
        `{"id":9,"ok":[{"handle":5,"type":"card","name":"Plan"},{"handle":4,"type":"card","name":"Plan"}]}`,
        `{"id":10,"ok":{"handle":5,"type":"card","name":"Plan"}}`,
        `{"id":11,"error":{"code":"name_taken","message":"another column has that name","origin":11}}`,
        `{"id":12,"ok":{"handle":3,"type":"column","name":"Done"}}`,
        `{"released":5,"left":2}`,
      ]
  })
}

test "a line that isn't a message closes the connection, and later lines don't run" {
  with_server(() => {
    create = `{"id":1,"on":"root","method":"create_board","args":["Launch"]}`
    reply = write_bytes("ann", "hello\n{create}\n", 1s)
    expect reply.bytes().starts_with(`{"closing":"bad_message"`)
    expect reply.is_closed()
    expect send("bo", [create])[0].contains(`"ok"`)
  })
}

test "a shutdown doesn't wait for an idle client" {
  with_server(() => {
    _ = send("ann", [`{"id":1,"on":"root","method":"create_board","args":["Launch"]}`])
    since = checkpoint()
    send_sigterm()
    expect since.exit_codes() == [0]
    expect checkpoint().at - since.at < 1000
    expect send("ann", [])
      == [`{"closing":"shutting_down","message":"the server is shutting down"}`]
  })
}
