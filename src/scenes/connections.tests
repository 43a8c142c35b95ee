// When the server keeps a connection open, and when it closes one.
import json
import server/scenarios { checkpoint, send_sigterm, wait, write_bytes }
import ./helpers {
  ask, call, forget, handle, release, released, result_of, root, send, with_server,
}
import ./setups { done, launch, set_up, to_do }

with scenarios

const idle = `{"closing":"idle","message":"the connection was silent for too long"}`

test "a silent client keeps its handles, but one that holds nothing is closed" {
  with_server(() => {
    set_up("ann")
    _ = send("ann", [forget([launch, to_do, done])])
    _ = send("bo", [forget([])])
    wait(3h, jumps: 10)
    expect ask("ann", [call(4, handle(launch), "get_name")]) == [`4 "Launch"`]
    expect send("bo", [])[0].starts_with(`{"closing":"idle"`)
  })
}

test "a silent client keeps a result after it has released its handles" {
  with_server(() => {
    expect ask("ann", [call(1, root, "create_board", `"Launch"`), release(launch)])
      == ["1 board Launch", released(launch)]
    wait(3h, jumps: 10)
    expect ask("ann", [call(2, result_of(launch), "get_name")]) == [`2 "Launch"`]
  })
}

test "a silent client that has only an unanswered call gets its answer" {
  with_server(() => {
    expect ask("bo", [call(1, root, "wait_for_board", `"Launch", 3600000`), forget([1])]) == []
    wait(50m, jumps: 10)
    set_up("ann")
    expect ask("bo", []) == ["1 board Launch"]
  })
}

test "a client is closed a minute after it has let go of everything" {
  with_server(() => {
    _ = send("ann", [call(1, root, "create_board", `"Launch"`)])
    wait(5m, jumps: 10)
    _ = send("ann", [forget([launch]), release(launch)])
    wait(57s)
    expect send("ann", []) == []
    wait(3s)
    expect send("ann", []) == [idle]
  })
}

test "a client that takes a minute to send a line is closed, even if it holds handles" {
  with_server(() => {
    set_up("ann")
    for _ in 0..3 {
      expect write_bytes("ann", " ", 1s).bytes().is_empty()
      wait(20s)
    }

    expect send("ann", []) == [idle]
  })
}

test "a client that's owed many answers may read nothing for up to a minute" {
  pause = each(55s, 65s)
  name = json.quote("x".repeat(256))
  with_server(() => {
    var lines: List<Text> = [call(1, root, "wait_for_board", name + ", 60000")]
    for id in 2..=1000 { lines.push(call(id, result_of(1), "get_name")) }
    expect send("bo", lines.map(line => line[..])) == []
    _ = send("ann", [call(1, root, "create_board", name)])
    wait(pause)
    reply = write_bytes("bo", "", 1s)
    expect reply.is_closed() == (pause > 1m)
    expect (reply.bytes().count(byte => byte == '\n') == 1000) == (pause < 1m)
  })
}

test "a shutdown doesn't wait for an idle client" {
  with_server(() => {
    _ = send("ann", [`{"id":1,"on":"root","method":"create_board","args":["Launch"]}`])
    since = checkpoint()
    send_sigterm()
    expect since.exit_codes() == [0]
    expect checkpoint().at - since.at < 1000
    expect send("ann", [])
      == [`{"closing":"shutting_down","message":"the server is shutting down"}`]
  })
}
