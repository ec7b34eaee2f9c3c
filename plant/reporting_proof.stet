// The proof that it makes no difference how many parts pasta is reported in, on a real Line. It
// isn't in the C library.

import ./line { Line }
import ./pasta { Grams, Pasta, max_grams }

// The dry weight that these reports give together, and that one report of their total gives.
pub fn dry_weights(before: Line, pasta: Pasta, reports: [Grams]) -> (Int, Int) {
  proved require reports.sum() <= max_grams

  // **How often pasta is reported makes no difference.**
  claim result.0 == result.1

  var line = copy before, dry = 0
  for at, grams in reports {
    invariant dry * 1000 + line.carried(pasta)
      == before.carried(pasta) + reports[..at].sum() * pasta.dry_yield

    dry += line.press(0, pasta, grams, now: 0).dry
  }

  var other = copy before
  (dry, other.press(0, pasta, reports.sum(), now: 0).dry)
}
