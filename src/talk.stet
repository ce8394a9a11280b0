// Handles one connection: it reads each frame, carries out the request, and sends the reply.
import shared_state { SharedState }
import tasks
import server/listener
import ./holding_registers
import ./input_registers
import ./modbus { Exception }
import ./refusal { Refusal }
import ./simulation { Simulation }

pub shared port Shared = SharedState<Simulation>

// Building software keeps its connection open between slow polls, and reconnects by itself.
pub const options: listener.Options = listener.Options {
  idle_timeout: 15m,
  read_timeout: 10s,
  evict_when_full: :any_idle,
  shutdown_timeout: 4s,
  files_per_connection: 0,
  limits: tasks.Limits { cpu: :per_slice(10s), memory: 4 << 20 },
}

pub fn handle_connection(edit connection: listener.Connection) {
  loop {
    connection.mark_idle()  // A shutdown doesn't wait for a connection that is between requests.

    // A bad header closes the connection, since there's no telling where the next frame starts.
    header = modbus.parse_header(connection.read_exact(modbus.header_size)) else return
    pdu = connection.read_exact(header.pdu_size)
    reply = answer(pdu[0], pdu[1..]) catch exception { modbus.exception_reply(pdu[0], exception) }
    connection.send(header.frame_reply(reply))
  }
}

fn answer(function: u8, body: [u8]) -> List<u8> fails Exception {
  // Nothing is written but what the request asks for.
  claim before holding_registers.write(_, start, values) {
    last modbus.parse_request(function, body) returned request and request == :write(start, values)
  }

  // Whether a well-formed write is confirmed or refused is up to the registers alone.
  // A change may be tried on more than one draft, of which only the last is kept.
  claim if modbus.parse_request(function, body) returns request and request is :write(_, _) {
    if succeeds {
      last holding_registers.write returned _
    } else {
      holding_registers.write failed _
    }
  }

  match modbus.parse_request(function, body) {
    :read_holding(start, count) =>
      modbus.read_reply(function, read_registers(start, count, holding_registers.value_at))
    :read_input(start, count) =>
      modbus.read_reply(function, read_registers(start, count, input_registers.value_at))
    :write(start, values) => {
      write_registers(start, values)
      modbus.write_reply(function, body)
    }
  }
}

// All the values come from one state, so a reply never shows part of a write.
fn read_registers(
  start: u16,
  count: u16,
  value_at: pure fn(Simulation, Size) -> u16 fails Exception,
) -> List<u16> fails Exception {
  shared_state.read(Shared, state => List.filled_by(count, i => value_at(state, start + i)))
}

fn write_registers(start: u16, values: [u16]) fails Exception {
  shared_state.change(
    Shared,
    (state, _) => holding_registers.write(edit state, start, values),
  ) catch Refusal(reason) {
    // The reason only goes to the log, since a register that held it would have changed.
    Log.line("refused a write at {start}: {reason}")
    fail Exception.device_failure
  }
}
