// Eight of std's random streams, side by side in the lanes of a vector.
import masks
import random
import ./bundle

pub const lanes = 8

// The state of xoshiro256**, which `random` promises to keep using.
pub type Streams { a: [u64; lanes], b: [u64; lanes], c: [u64; lanes], d: [u64; lanes] }

// The lanes have the streams that are numbered `first`, `first + spacing` and so on.
pub fn Streams.new(seed: u32, first: Int, spacing: Int) -> Streams {
  var streams = Streams { a: [0; lanes], b: [0; lanes], c: [0; lanes], d: [0; lanes] }
  for k in 0..lanes {
    (streams.a[k], streams.b[k], streams.c[k], streams.d[k]) =
      random.stream(seed, first + k * spacing).stand_in()
  }

  streams
}

// The word of a stream's state that decides its next draw.
pub type Ticket = u64

pub inline fn Streams.tickets(self) -> [Ticket; lanes] { @b }

// Returns what `Rng.float` would, multiplied by 2^53.
pub inline fn draw_for(ticket: Ticket) -> u64 {
  turned = (ticket +% (ticket <<% 2)).rotate_left(7)
  (turned +% (turned <<% 3)) >> 11
}

pub inline fn Streams.advance(edit self, moves: fn(Int) -> Bool) {
  for k in 0..lanes {
    (c, d) = (@c[k] ^ @a[k], @d[k] ^ @b[k])
    moved = (@a[k] ^ d, @b[k] ^ c, c ^ (@b[k] <<% 17), d.rotate_left(45))
    @a[k] = if moves(k) { moved.0 } else { @a[k] }
    @b[k] = if moves(k) { moved.1 } else { @b[k] }
    @c[k] = if moves(k) { moved.2 } else { @c[k] }
    @d[k] = if moves(k) { moved.3 } else { @d[k] }
  }
}

// Returns `F32(rng.float())` for each lane.
pub inline fn Streams.floats(edit self) -> [F32; lanes] {
  tickets = @tickets()
  @advance(_ => true)
  var floats = [F32(0); lanes]
  for k in 0..lanes {
    floats[k] = F32(F64(Int(draw_for(tickets[k])))) * (1 / F32(1 << 53))
  }

  floats
}

// Makes the choices of `Rng.weighted`, without going through all the weights each time.
pub type Lottery {
  weights: List<F64>,
  ends: List<F64>,  // where each weight's share of the draws ends

  // The winner for all the draws that start with the same bits, or `undecided`.
  guide: Box<[u32; 1 << guide_bits]>,
}

const guide_bits = 16
const undecided: u32 = u32.max_value()

pub fn Lottery.new(weights: [F64]) -> Lottery {
  total = weights.sum()
  var ends = List<F64>(), sum = 0.0
  for weight in weights {
    sum += weight
    ends.push(sum / total * F64(1 << 53))
  }

  var lottery = Lottery { weights, ends, guide: Box.of([undecided; 1 << guide_bits]) }
  width = F64(1 << (53 - guide_bits))
  for winner in 0..ends.size {
    (low, high) = lottery.sure_draws(winner)
    (first, end) = (Int((low / width).ceil()), Int((high / width).floor()))
    if first < end { lottery.guide[first..end].fill(u32(winner)) }
  }

  lottery
}

// Returns the range of draws that a weight wins however the sums are rounded.
fn Lottery.sure_draws(self, winner: Size) -> (F64, F64) {
  rounding = 16 * F64(@ends.size)
  ((if winner == 0 { 0.0 } else { @ends[winner - 1] }) + rounding, @ends[winner] - rounding)
}

pub inline fn Lottery.winners(self, tickets: [Ticket; bundle.lanes]) -> [u32; bundle.lanes] {
  var places = [u32(0); bundle.lanes], winners = [u32(0); bundle.lanes]
  for k in 0..bundle.lanes { places[k] = u32(draw_for(tickets[k]) >> (53 - guide_bits)) }
  for k in 0..bundle.lanes { winners[k] = @guide[Int(places[k])] }
  var open = u64(bundle.mask(k => winners[k] == undecided))
  while open != 0 {
    lane = masks.first_set_bit(open)
    open = masks.clear_first_set_bit(open)
    winner = u32(@decide(tickets[lane]))
    for k in 0..bundle.lanes {
      winners[k] = if u32(k) == u32(lane) { winner } else { winners[k] }
    }
  }

  winners
}

fn Lottery.decide(self, ticket: Ticket) -> Int {
  draw = F64(draw_for(ticket))
  likely = min(@ends.partition_point(end => end <= draw), @ends.size - 1)
  (low, high) = @sure_draws(likely)
  if low <= draw < high { return likely }

  // This near the end of a share, rounding decides. So std has to make the choice itself.
  var rng = rng_that_draws(ticket)
  rng.weighted(@weights) else panic("some weight is positive")
}

// Returns a generator whose next draw is the ticket's. Only the second word of its state affects
// that draw. The 1 is there because a ticket may be 0, and a state can't be all zeros.
fn rng_that_draws(ticket: Ticket) -> random.Rng {
  random.Rng.from_stand_in((1, ticket, 0, 0)) else panic("the state isn't 0")
}
