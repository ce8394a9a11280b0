test "a reply carries its request's transaction and unit" (transaction: u16, unit: u8) {
  id = transaction.be_bytes()
  header = parse_header([id[0], id[1], 0, 0, 0, 6, unit]) else panic("that's a header")
  expect header.pdu_size == 5
  expect header.frame_reply([0x83, 2]) == [id[0], id[1], 0, 0, 0, 3, unit, 0x83, 2]
}

test "a header needs protocol 0, and a PDU of 1 to 253 bytes" {
  expect parse_header([0, 1, 0, 1, 0, 6, 1]) is none
  expect parse_header([0, 1, 0, 0, 0, each(0, 1, 255), 1]) is none
  expect parse_header([0, 1, 0, 0, 0, each(2, 254), 1]) is not none
}

test "a read asks for 1 to 125 registers, in exactly four bytes" {
  expect parse_request(3, [0, 107, 0, 125]) == :read_holding(107, 125)
  expect parse_request(3, [0, 107, 0, each(0, 126)]) fails :illegal_value
  expect parse_request(3, [0, 107, 0]) fails :illegal_value
  expect parse_request(3, [0, 107, 0, 1, 0]) fails :illegal_value
}

expect parse_request(1, [0, 0, 0, 1]) fails :illegal_function
expect read_reply(3, [555, 0, 100]) == [3, 6, 0x02, 0x2b, 0, 0, 0, 0x64]
expect exception_reply(3, :illegal_address) == [0x83, 2]

test "a write's counts have to agree with its size" {
  expect parse_request(6, [0, 1, 0, 3]) == :write(1, [3])
  expect parse_request(6, [0, 1, 0, 3, 0]) fails :illegal_value
  expect parse_request(16, [0, 1, 0, 2, 4, 0, 10, 1, 2]) == :write(1, [10, 258])
  expect parse_request(16, [0, 1, 0, 2, 3, 0, 10, 1, 2]) fails :illegal_value
  expect parse_request(16, [0, 1, 0, 2, 4, 0, 10]) fails :illegal_value
  expect parse_request(16, [0, 1, 0, 1, 2, 0, 10, 1, 2]) fails :illegal_value
  expect parse_request(16, [0, 1, 0, 0, 0]) fails :illegal_value
}
