// The deal: the orders that a game is played for, and how they're drawn.
part of game

// The counter has one order from each run of five sizes, from 11 up.
const smallest_order = 11
const band_width = 5

pub const smallest_private_order = 31

// The orders of one game. The ones on the counter are public, and the other two are private.
pub data Deal { counter: List<Bundle>, yours: Bundle, computers: Bundle }
  where yours != computers, not counter.has(yours), not counter.has(computers)

pub fn Deal.draw(edit rng: random.Rng) -> Deal {
  claim result.counter.size == 8
  claim every at, order in result.counter { 11 + 5 * at <= order <= 15 + 5 * at }
  claim result.yours >= 31 and result.computers >= 31
  claim never panics

  var counter = List<Bundle>()
  for low in smallest_order..=largest by band_width { counter.push(low + rng.below(band_width)) }

  // Only one order on the counter is from 31 to 35, which leaves at least two sizes free.
  prove counter.size == 8 and every at, order in counter { 11 + 5 * at <= order <= 15 + 5 * at }
  spec (free, other_free) = if counter[4] <= 32 { (34, 35) } else { (31, 32) }
  prove not counter.has(free) and not counter.has(other_free)

  // The computer's order is drawn first, so that it doesn't depend on yours.
  computers = rng.choice(private_orders(counter)) else panic("the counter leaves most sizes free")
  others = private_orders(counter).filter(size => size != computers)
  yours = rng.choice(others) else panic("the counter leaves most sizes free")
  Deal { counter, yours, computers }
}

// Lists the sizes that a private order can have. Both players know this much.
pub fn private_orders(counter: [Bundle]) -> List<Bundle> {
  claim every size: Bundle { result.has(size) == (size >= 31 and not counter.has(size)) }

  var sizes = List<Bundle>()
  for size in smallest_private_order..=largest {
    if not counter.has(size) { sizes.push(size) }
  }

  sizes
}
