// What the packers have done with one silo.

import ./pasta { Time, Total, max_total }
import ./silo { Silo }

pub data Outlet {
  // When it last had a packer, or nothing to pack.
  waiting_since: Time = 0,
  // The last plan told a packer to draw from it. A packer's own `source` won't do for this, since
  // that changes as soon as it's reported cleaned.
  has_packer: Bool = false,
  // A packer may have drawn from it since its last reading, which may come after the packer has
  // left.
  was_drawn: Bool = false,
  // All that had landed in it when its packer came. What lands later is for another turn.
  landed_before_turn: Total = 0,
}

// Records what a plan has decided for its silo. That's taken even if its packer has to be cleaned
// first, but it only has a packer once that's told to pack.
pub fn Outlet.note_plan(edit self, silo: Silo, is_taken: Bool, has_packer: Bool, now: Time) {
  proved require silo.books.total() <= max_total

  if is_taken or silo.packable() is none { @waiting_since = now }
  if has_packer and not @has_packer { @landed_before_turn = silo.landed() }
  @has_packer = has_packer
  if has_packer { @was_drawn = true }
}

// Says whether a packer may have drawn from it since its last reading, and starts afresh.
pub fn Outlet.note_reading(edit self) -> Bool { replace(edit @was_drawn, @has_packer) }
