// Steps in the proof of `share`. Nothing here is a rule that callers rely on.
part of exhaust

// What one pass of `serve` does to a hood, given what was spare at its start and what is left.
spec fn was_served(
  was: HoodFlow,
  now: HoodFlow,
  round: Round,
  is_in_use: Bool,
  spare: Int,
  left: Int,
) -> Bool {
  if was.is_in_use != is_in_use { return now == was }
  now == HoodFlow { ..was, drawn: now.drawn }
    and was.drawn <= now.drawn <= min(Int(now.goal(round)), was.drawn + spare)
    and (now.drawn == now.goal(round) or left == 0)
}

// While a hood is below its minimum, it draws less than it's owed, and no other draws more. The fan
// has nothing left then, so this gives `keeps_minimums`.
proof fn draws_less_than_owed(flows: [HoodFlow]) {
  require every flow in flows { max(flow.drawn, flow.minimum) <= flow.needed }
  require serves_in_use_first(flows) and serves_minimums_first(flows)
  claim every at, short in flows {
    if short.drawn < short.minimum { total_drawn(flows) < flows.sum(other => owed(other, short)) }
  } by {
    // The other hoods together draw no more than they're owed.
    sum_le(flows.without(at), other => Int(other.drawn), other => owed(other, short))

    // Adding this one to what is drawn...
    sum_without(flows, at, other => Int(other.drawn))

    // ...adds less than it does to what is owed.
    sum_without(flows, at, other => owed(other, short))
  }
}
