// Once a line's drying time is shortened, new pasta can come out before old. Egg pasta mustn't do
// that to plain pasta, which would then follow it out of the dryer with no cleaning between.

import ./line { Line }
import ./pasta { Lot, Time }
import ./safety { is_overtaken_plain }
import ./silo { Silo }

// The lines that have plain pasta in the dryer which anything pressed now would overtake.
pub fn lines_with_slower_plain(
  lines: [Line],
  silos: [Silo],
  unrouted: [Lot],
  now: Time,
) -> Set<Size> {
  proved require are_in_dryers(unrouted, lines)
    and every silo in silos { are_in_dryers(silo.incoming, lines) }
  claim has_their_lines(result, unrouted, lines, now)
  claim every silo in silos { has_their_lines(result, silo.incoming, lines, now) }

  // Most plans are settled without a look through the lots, of which there may be thousands.
  var found = Set<Size>()
  if lines.all(line => line.empty_at <= now + line.drying_time) { return found }

  add_their_lines(edit found, unrouted, lines, now)
  for silo in silos { add_their_lines(edit found, silo.incoming, lines, now) }
  found
}

fn add_their_lines(edit found: Set<Size>, lots: [Lot], lines: [Line], now: Time) {
  proved require are_in_dryers(lots, lines)
  claim has_their_lines(found, lots, lines, now) and every at in old found { found.has(at) }

  for lot in lots {
    is_plain = not lot.pasta.has_egg and not lot.is_tainted
    if is_plain and lot.due > now + lines[lot.line].drying_time { found.add(lot.line) }
  }
}

spec fn are_in_dryers(lots: [Lot], lines: [Line]) -> Bool {
  every lot in lots {
    lines.get(lot.line) is some(line) and lot.due <= line.empty_at
  }
}

spec fn has_their_lines(found: Set<Size>, lots: [Lot], lines: [Line], now: Time) -> Bool {
  every lot in lots {
    found.has(lot.line) or not is_overtaken_plain(lot, lines, now)
  }
}
