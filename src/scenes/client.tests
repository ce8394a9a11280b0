// The Modbus client with which the scenes call the server.
import server/scenarios { checkpoint, write_bytes }

pub fn frame(pdu: [u8]) -> List<u8> { concat([[0, 7, 0, 0, 0, u8(pdu.size + 1), 1], pdu]) }

pub fn pdu_of(function: u8, words: [Int]) -> List<u8> {
  var pdu: List<u8> = [function]
  for word in words { pdu.put_be16(u16.wrap(word)) }
  pdu
}

// Sends a PDU on the named connection, and returns the PDU that answers it.
pub fn ask(pdu: [u8], client: Str = "a") -> List<u8> {
  reply = write_bytes(client, frame(pdu), 1s).bytes()
  expect reply == frame(reply[7..])
  reply[7..]
}

// Reads registers as signed numbers.
fn read_words(function: u8, start: Int, count: Size) -> List<Int> {
  reply = ask(pdu_of(function, [start, count]))
  expect reply[..2] == [function, u8(2 * count)] and reply.size == 2 + 2 * count
  List.filled_by(count, i => Int(i16.wrap(reply.be16(2 + 2 * i) else panic("a short reply"))))
}

pub fn holding(start: Int, count: Size = 1) -> List<Int> { read_words(3, start, count) }

pub fn input(start: Int, count: Size = 1) -> List<Int> { read_words(4, start, count) }

// Writes one register by function 6, or several by function 16. Returns the exception code, if any.
pub fn write(start: Int, values: [Int], client: Str = "a") -> u8? {
  request = if values is [value] {
    pdu_of(6, [start, value])
  } else {
    pdu_of(16, [start, values.size]) + pdu_of(u8(2 * values.size), values)
  }

  reply = ask(request, client)
  if reply is [function, code] and function == (request[0] | 0x80) { return code }
  expect reply == request[..5]
  none
}

// This and the helpers below expect the example's numbers of rooms, hoods and doorways.
pub fn hatch_cause() -> List<Int> { input(10_018, 6) }

pub fn drill_registers() -> List<Int> {
  holding(5000, 2) + holding(6000, 4) + holding(7000, 4) + holding(8000, 5)
}

pub fn every_reading() -> List<Int> {
  [
    input(0, 5),
    input(1000, 4),
    input(2000, 4),
    input(3000, 4),
    input(4000, 3),
    input(5000, 3),
    input(6000, 3),
    input(7000, 5),
    input(8000, 5),
    input(9000, 5),
    input(10_000, 30),
    input(20_000, 30),
  ].flat_map(values => values)
}

pub fn every_register() -> List<Int> {
  [
    holding(0),
    holding(1000, 4),
    holding(2000, 3),
    holding(3000, 3),
    holding(4000, 5),
    drill_registers(),
    input(10, 6),
    every_reading(),
  ].flat_map(values => values)
}

pub fn expect_refused(start: Int, values: [Int], reason: Str) {
  before = every_register()
  since = checkpoint()
  expect write(start, values) == 4 and since.was_logged(reason)
  expect every_register() == before
}
