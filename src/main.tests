// These tests run the real main on a simulated network and clock, so a wait takes no time and a
// race can be repeated.
import tasks
import server/scenarios { checkpoint, send_sigterm, write_bytes }

with scenarios

fn with_server(scenario: fn()) {
  scenarios.run(main, settings: ["--listen", "127.0.0.1:8090"], scenario)
}

// Sends the lines in one write on the named connection, which stays open, and returns the lines
// that arrive within a second.
fn send(connection: Str, lines: [Str]) -> List<Text> {
  reply = write_bytes(connection, lines.map(line => "{line}\n").join(""), 1s)
  reply.bytes().utf8_lossy().lines().map(line => "{line}")
}

test "clients share the boards" {
  with_server(() => {
    create = `{"id":1,"on":"root","method":"create_board","args":["Launch"]}`
    expect send("ann", [create]) == [`{"id":1,"ok":{"handle":1,"type":"board","name":"Launch"}}`]
    expect send("bo", [create]) == [
      `{"id":1,"error":{"code":"name_taken","message":"another board has that name","origin":1}}`,
    ]
  })
}

test "of clients that create the same board at once, just one succeeds" {
  with_server(() => {
    create = `{"id":1,"on":"root","method":"create_board","args":["Launch"]}`
    replies = simulate(only: [], () => tasks.map_index(3, i => send("client-{i}", [create])[0]))
    expect replies.count(reply => reply.contains(`"ok"`)) == 1
    expect replies.count(reply => reply.contains(`"name_taken"`)) == 2
  })
}

test "a handle belongs to its connection, until it's released" {
  with_server(() => {
    _ = send("ann", [`{"id":1,"on":"root","method":"create_board","args":["Launch"]}`])
    expect send("bo", [`{"release":1}`]) == [`{"not_released":1,"left":0}`]
    expect send("ann", [
      `{"release":1,"count":2}`,
      `{"release":1}`,
      `{"id":2,"on":{"handle":1},"method":"name"}`,
    ])
      == [
        `{"not_released":1,"left":1}`,
        `{"released":1,"left":0}`,
        `{"id":2,"error":{"code":"no_such_handle","message":"you don't hold handle 1","origin":2}}`,
      ]
  })
}

test "a line that isn't a message closes the connection, and later lines don't run" {
  with_server(() => {
    create = `{"id":1,"on":"root","method":"create_board","args":["Launch"]}`
    reply = write_bytes("ann", "hello\n{create}\n", 1s)
    expect reply.bytes().starts_with(`{"closing":"bad_message"`)
    expect reply.is_closed()
    expect send("bo", [create])[0].contains(`"ok"`)
  })
}

test "a shutdown doesn't wait for an idle client" {
  with_server(() => {
    _ = send("ann", [`{"id":1,"on":"root","method":"create_board","args":["Launch"]}`])
    since = checkpoint()
    send_sigterm()
    expect since.exit_codes() == [0]
    expect checkpoint().at - since.at < 1000
    expect send("ann", [])
      == [`{"closing":"shutting_down","message":"the server is shutting down"}`]
  })
}
