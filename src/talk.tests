import ./fixtures { example, suite_of }

test "any request gets a reply or an exception" (address: u16, rest: List<u8>)
    with Shared = shared_state.new(Simulation(suite_of(example))) {
  body = concat([address.be_bytes(), rest])
  for function in [u8(3), 4, 6, 16] {
    reply = answer(function, body) catch _ { continue }
    expect reply[0] == function and reply.size <= 253
  }
}
