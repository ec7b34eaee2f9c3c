// A press and its dryer. The lots in the dryer are kept by the silos that they're going to.

import bytes { Bytes }
import ./pasta { Grams, Lot, Pasta, Product, Seconds, Time, latest_call }

// What the supervisor wants a press to make, and how fast in pressed grams an hour.
pub data PressJob { pasta: Pasta, rate: Grams where it > 0 }

pub type Milligrams = Int where 0 <= it < 1000

// Less than a gram of dry pasta.
pub data Remainder { product: Product, milligrams: Milligrams }

pub type Line {
  // For the pasta that's pressed next. What's in the dryer may have had another.
  pub drying_time: Seconds,
  pub readonly slowest_rate: Grams,
  // Egg pasta has been pressed since the last cleaning.
  pub readonly has_egg: Bool = false,
  // When the last lot comes out of the dryer, which needn't be the last that went in.
  pub readonly empty_at: Time = 0,
  // What rounding has left out of the lots since the last change of product.
  pub readonly remainder: Remainder? = none,
  pub is_working: Bool = true,
  pub job: PressJob? = none,
}
  // **No egg in plain pasta.**
  claim every method except [clean] {
    if old @has_egg { @has_egg }
  }

pub Line is Bytes

pub fn Line.new(drying_time: Seconds, slowest_rate: Grams) -> Line {
  Line { drying_time, slowest_rate }
}

pub fn Line.with_slowest_rate(self, slowest_rate: Grams) -> Line { Line { ..self, slowest_rate } }

pub fn Line.would_taint(self, pasta: Pasta) -> Bool { @has_egg and not pasta.has_egg }

// Its job, unless a breakdown or a cleaning is in the way.
pub fn Line.ready_job(self) -> PressJob? {
  job = try @job
  if @is_working and not @would_taint(job.pasta) { job } else { none }
}

// The dry weight that's carried into the next lot, if that's of this pasta.
pub fn Line.carried(self, pasta: Pasta) -> Milligrams {
  if @remainder is some(it) and it.product == pasta.product { it.milligrams } else { 0 }
}

// Records pasta that has gone into the dryer. It's too late to refuse it, so plain pasta that
// followed egg is marked, and no silo will take it.
pub fn Line.press(edit self, number: Size, pasta: Pasta, grams: Grams, now: Time) -> Lot {
  proved require now <= latest_call
  claim result.weight() == grams and result.pasta == pasta
  claim result.is_tainted == (old @has_egg and not pasta.has_egg)
  claim if pasta.has_egg { @has_egg }

  exact = @carried(pasta) + grams * pasta.dry_yield
  (dry, milligrams) = (exact / 1000, exact % 1000)
  @remainder = if milligrams > 0 { Remainder { product: pasta.product, milligrams } } else { none }

  is_tainted = @would_taint(pasta)
  due = now + @drying_time
  @empty_at = max(@empty_at, due)
  if pasta.has_egg { @has_egg = true }
  Lot { line: number, pasta, due, dry, moisture: grams - dry, is_tainted }
}

pub fn Line.is_empty(self, now: Time) -> Bool { @empty_at <= now }

pub fn Line.clean(edit self, now: Time) {
  require @is_empty(now)

  @has_egg = false
}
