// Requests, frames, timeouts and a full server.
import shared_state
import server/listener
import server/scenarios { wait, write_bytes }
import ../fixtures { example, suite_of }
import ../main { with_server }
import ../simulation { Simulation }
import ../talk { Shared }
import ./client { ask, frame, holding, pdu_of, write }

// This is the server with room for only two clients.
fn serve_two_clients() -> u8 {
  state = Simulation(suite_of(example)) catch _ { panic("the example starts") }
  with Shared = shared_state.new(state) {
    has_listened = listener.serve(
      "127.0.0.1",
      8090,
      listener.Options { ..talk.options, max_connections: 2 },
      _ => {},
      connection => talk.handle_connection(edit connection),
      (_, _) => {},
    )
    if has_listened { 0 } else { 1 }
  }
}

test "what one client writes, another reads back" with scenarios {
  with_server(() => {
    expect holding(1000, 4) == [-25, -100, -200, -300]
    expect write(0, [1100], "b") is none and holding(0) == [1100]
    expect write(1002, [-210, -310], "b") is none and holding(1000, 4) == [-25, -100, -210, -310]
    expect write(2001, [600], "b") is none and holding(2000, 3) == [0, 600, 0]
    expect write(3001, [1, 1], "b") is none and holding(3000, 3) == [0, 1, 1]
    expect write(4000, [1], "b") is none and holding(4000, 5) == [1, 0, 0, 0, 0]
    expect write(2001, [601]) == 3 and write(2003, [0]) == 2
  })
}

test "a bad request gets an exception, and the connection carries on" with scenarios {
  with_server(() => {
    expect ask(pdu_of(1, [0, 1])) == [0x81, 1]
    expect ask(pdu_of(3, [0, 2])) == [0x83, 2]
    expect ask(pdu_of(3, [65_535, 125])) == [0x83, 2]
    expect ask([3]) == [0x83, 3]
    expect holding(0) == [1200]
  })
}

test "a write that runs past its block is a bad address, whatever its values" with scenarios {
  with_server(() => {
    expect write(2002, [600, 0]) == 2
    expect write(2002, [601, 0]) == 2
  })
}

test "frames may arrive in pieces, or several at once" with scenarios {
  with_server(() => {
    request = frame(pdu_of(3, [0, 1]))
    reply = frame([3, 2, 0x04, 0xb0])
    for cut in 1..request.size {
      expect write_bytes("a", request[..cut], 1s).bytes().is_empty()
      expect write_bytes("a", request[cut..] + request, 1s).bytes() == reply + reply
    }
  })
}

test "a header that isn't Modbus closes the connection" with scenarios {
  with_server(() => {
    reply = write_bytes("a", [0, 7, 0, 9, 0, 6, 1, 3, 0, 0, 0, 1], 1s)
    expect reply.bytes().is_empty() and reply.is_closed()
  })
}

test "a client may pause between frames, but not inside one" with scenarios {
  with_server(() => {
    expect holding(0) == [1200]
    wait(14m)
    expect holding(0) == [1200]
    expect write_bytes("a", [0, 7, 0], 11s).is_closed()
  })
}

test "a client that is silent for 15 minutes is disconnected" with scenarios {
  with_server(() => {
    expect holding(0) == [1200]
    wait(15m)
    expect write_bytes("a", [], 5s).is_closed()
  })
}

test "a full server closes an idle connection for a new client, but not a busy one" with scenarios {
  scenarios.run(serve_two_clients, () => {
    expect write(0, [1100], "busy") is none and write(0, [1101], "idle") is none
    expect write_bytes("early", frame(pdu_of(6, [0, 1102])), 1s).is_closed()

    wait(10s)
    expect ask(pdu_of(3, [0, 1]), "busy") == [3] + pdu_of(2, [1101])
    expect write(0, [1103], "late") is none and write(0, [1104], "busy") is none
    expect write_bytes("idle", [], 1s).is_closed()
  })
}
