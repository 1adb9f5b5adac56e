test "each lane has std's numbers, and one that doesn't move repeats its number" (seed: u32) {
  var streams = Streams.new(seed, 5, 100)
  var rngs = List.filled_by(lanes, k => random.stream(seed, 5 + 100 * k))
  for round in 0..20 {
    streams.advance(k => k == round % lanes)
    _ = rngs[round % lanes].float()
    for k, float in streams.floats() { expect float == F32(rngs[k].float()) }
  }
}

// Undoes `draw_for`. The factors are the inverses of 9 and 5.
fn ticket_for(draw: u64) -> Ticket {
  ((draw <<% 11) *% 0x8e38_e38e_38e3_8e39).rotate_right(7) *% 0xcccc_cccc_cccc_cccd
}

test "a lottery chooses as std does, even at the very end of a weight's share" (seed: u32) {
  var rng = random.new(seed)
  weights = List.filled_by(1 + rng.below(40), _ => rng.float() * 10.0.powi(rng.between(-12, 3)))
  lottery = Lottery.new(weights)
  for end in lottery.ends {
    var tickets = [Ticket(0); 16]
    for k, edit ticket in tickets {
      draw = u64((Int(end) + (k - 8).pow(rng.choice([1, 3, 5, 13]) else 1)).clamp(0, (1 << 53) - 1))
      ticket = ticket_for(draw)
      expect draw_for(ticket) == draw
    }

    for k, winner in lottery.winners(tickets) {
      var plain = random.Rng.from_stand_in((7, tickets[k], 8, 9)) else panic("the state isn't 0")
      expect plain.weighted(weights) == Int(winner)
    }
  }
}
