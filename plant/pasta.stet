// The units, the kinds of pasta, and the lots that pasta travels in.

// A thousand metric tons. This limit and the others keep the arithmetic within 64 bits.
pub const max_grams = 1_000_000_000

// The weight of one lot, or of what one silo holds.
pub type Grams = Int where 0 <= it <= max_grams

// A running total, in grams. The plant refuses any pasta that would take one beyond `max_total`.
pub const max_total = Int.max_value()
pub type Total = Int where it >= 0

// Times are in seconds, and rates are by the hour.
pub const hour = 3600

// The latest time that a call may give.
pub const latest_call = 1 << 56

// A lot is due, and orders expire, after the call that made them, so a Time has to go further. Any
// limit with room for that would do, but this one also decides which saves can be read.
pub const max_time = 1 << 60

// Seconds on the supervisor's clock.
pub type Time = Int where 0 <= it <= max_time

// The longest span of time in a setup, which is over 11 days.
pub const max_seconds = 1_000_000

pub type Seconds = Int where 0 <= it <= max_seconds

// What's left of a kilogram of pressed pasta once it's dry, in grams.
pub type DryYield = Int where 1 <= it <= 1000

// `shape` is any number that the supervisor chooses, and `recipe` is a position in Setup.recipes.
pub data Product { shape: Int, recipe: Int }

// A product, with what its recipe says about it.
pub data Pasta { product: Product, has_egg: Bool, dry_yield: DryYield }

// Pasta that's in a dryer, and comes out together.
pub data Lot {
  line: Size,
  pasta: Pasta,
  due: Time,
  dry: Grams,
  moisture: Grams,
  // It has no egg in its recipe, but went through a line that had egg in it.
  is_tainted: Bool = false,
}

// What the lot weighed when it was pressed.
pub fn Lot.weight(self) -> Int { @dry + @moisture }

// Divides a lot between two destinations. The first part has `dry` grams of dry pasta.
pub fn Lot.split(self, dry: Grams) -> (Lot, Lot) {
  require dry < @dry
  claim result.0.weight() + result.1.weight() == @weight()
  claim result.0.dry == dry and result.1.dry == @dry - dry

  moisture = @moisture * dry / @dry
  (Lot { ..self, dry, moisture }, Lot { ..self, dry: @dry - dry, moisture: @moisture - moisture })
}
