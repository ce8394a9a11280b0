// The Modbus TCP wire format. A frame is a header and then a PDU, which is a function code and its
// data. Nothing here knows what the registers mean.

pub const header_size = 7

const max_pdu_size = 253
const max_read_count = 125
const max_write_count = 123
const exception_flag: u8 = 0x80

type PduSize = Int where 1 <= it <= max_pdu_size

pub data Header { transaction: u16, unit: u8, pdu_size: PduSize }

pub type Request =
  | read_holding(start: u16, count: u16)
  | read_input(start: u16, count: u16)
  | write(start: u16, values: List<u16>)

pub table Exception | code: u8 {
  illegal_function  | 1
  illegal_address   | 2
  illegal_value     | 3
  device_failure    | 4
}

// Returns none if the bytes can't begin a Modbus TCP frame.
pub fn parse_header(bytes: [u8]) -> Header? {
  protocol = try bytes.be16(2)
  if protocol != 0 { return none }

  length = Int(try bytes.be16(4))  // This counts the unit's byte too.
  Header {
    transaction: try bytes.be16(0),
    unit: try bytes.get(6),
    pdu_size: try PduSize.of(length - 1),
  }
}

spec fn word(bytes: [u8], offset: Int) -> Int {
  256 * Int(bytes.get(offset) else 0) + (bytes.get(offset + 1) else 0)
}

// The limits here are the Modbus standard's, and don't come from the code's constants.
spec fn is_well_formed(function: u8, body: [u8]) -> Bool {
  count = word(body, 2)
  match function {
    3 | 4 => body.size == 4 and 1 <= count <= 125
    6 => body.size == 4
    16 => 1 <= count <= 123 and body.size == 5 + 2 * count and body[4] == 2 * count
    else => false
  }
}

spec fn means(function: u8, body: [u8], request: Request) -> Bool {
  match request {
    :read_holding(start, count) =>
      function == 3 and start == word(body, 0) and count == word(body, 2)
    :read_input(start, count) => function == 4 and start == word(body, 0) and count == word(body, 2)
    :write(start, values) => {
      first = if function == 6 { 2 } else { 5 }
      (function == 6 or function == 16)
        and start == word(body, 0)
        and body.size == first + 2 * values.size
        and every i, value in values { value == word(body, first + 2 * i) }
    }
  }
}

pub fn parse_request(function: u8, body: [u8]) -> Request fails Exception {
  claim succeeds == is_well_formed(function, body)
  claim if succeeds { means(function, body, result) }
  claim if fails {
    if function is 3 | 4 | 6 | 16 { fails :illegal_value } else { fails :illegal_function }
  }

  match function {
    3 => :read_holding(word_at(body, 0), read_count(body))
    4 => :read_input(word_at(body, 0), read_count(body))
    6 => :write(word_at(body, 0), [single_value(body)])
    16 => :write(word_at(body, 0), multiple_values(body))
    else => fail Exception.illegal_function
  }
}

fn word_at(body: [u8], offset: Int) -> u16 fails Exception {
  body.be16(offset) else fail Exception.illegal_value
}

fn read_count(body: [u8]) -> u16 fails Exception {
  count = single_value(body)
  if not 1 <= count <= max_read_count { fail Exception.illegal_value }
  count
}

// Reads a body that is an address and one more word.
fn single_value(body: [u8]) -> u16 fails Exception {
  if body.size != 4 { fail Exception.illegal_value }
  word_at(body, 2)
}

// Reads a body that is an address, a count of words, a count of bytes and then the words.
fn multiple_values(body: [u8]) -> List<u16> fails Exception {
  count = Int(word_at(body, 2))
  if not 1 <= count <= max_write_count or body.size != 5 + 2 * count or body[4] != 2 * count {
    fail Exception.illegal_value
  }

  List.filled_by(count, i => word_at(body, 5 + 2 * i))
}

pub fn from_flag(is_set: Bool) -> u16 {
  if is_set { 1 } else { 0 }
}

pub fn to_flag(value: u16) -> Bool fails Exception {
  if value > 1 { fail Exception.illegal_value }
  value == 1
}

pub fn read_reply(function: u8, values: [u16]) -> List<u8> {
  require values.size <= max_read_count
  claim result.size == 2 + 2 * values.size
    and result[0] == function
    and result[1] == 2 * values.size
  claim every i, value in values { word(result, 2 + 2 * i) == value }

  var pdu: List<u8> = [function, u8(2 * values.size)]
  for value in values { pdu.put_be16(value) }
  pdu
}

// Both kinds of write are answered with their first two words.
pub fn write_reply(function: u8, request_body: [u8]) -> List<u8> {
  concat([[function], request_body[..4]])
}

pub fn exception_reply(function: u8, exception: Exception) -> List<u8> {
  // The top bit is what tells a client that its request wasn't carried out.
  claim result.size == 2 and result[0] == 128 + function % 128 and result[1] == exception.code

  [function | exception_flag, exception.code]
}

// Returns the frame that answers the request that had this header.
pub fn Header.frame_reply(self, pdu: [u8]) -> List<u8> {
  require pdu.size <= max_pdu_size

  var frame = List<u8>()
  frame.put_be16(@transaction)
  frame.put_be16(0)
  frame.put_be16(u16(pdu.size + 1))
  frame.push(@unit)
  frame.extend(pdu)
  frame
}
