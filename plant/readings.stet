// What a reading of its level does to a silo.

part of silo

// Records a reading that may be off by `error`. `was_packing` says whether a packer has been on the
// silo since the last one. A lot that's due by `soon` may have begun to land.
pub fn Silo.read_level(edit self, level: Grams, was_packing: Bool, soon: Time, error: Grams) {
  proved require @weight() <= max_total
  claim @weight() == (old self).weight()
  claim @last_reading == level

  // **A dump is never packed.** All that a broken silo is found to have lost is scrap.
  claim if not old @is_working and level <= old @books.stored {
    @books.scrapped == old @books.scrapped + old @books.stored - level
  }

  // Each gram goes to the right account, at any time when no lot is waiting to land.
  claim every now: Time {
    if due_of(@incoming, dry_by(now)) == 0 and due_of(@incoming, moisture_by(now)) == 0 {
      if is_noise(level, old self, was_packing, now, soon, error) {
        has_stored_arrivals(self, old self, now)
      } else {
        has_booked_reading(self, old self, now, level, was_packing)
      }
    }
  }

  // Believed or not, a reading that finds pasta here decides whether that's good. An order to clean
  // isn't a cleaning, so good pasta that turns up withdraws it.
  if level > 0 or not @is_empty() {
    is_scrap = @is_pasta_scrap(soon)
    (@has_held_scrap, @awaits_cleaning) = (is_scrap, is_scrap)
  }

  is_believed = @believes(level, was_packing, soon, error)
  @last_reading = level
  if not is_believed { return }
  @level = level

  // Until its pasta has landed, none of what's here is in the books.
  edit final = @final_books else return

  // Pasta that's to be thrown out gives nothing to the packed weight, and takes nothing from it.
  if @has_held_scrap { (final.packed, @owed) = (@books.packed, 0) }

  if level < @books.stored {
    is_packed = was_packing and @is_working and not @has_held_scrap
    @owed -= book_fall(edit @books, level, @owed, is_packed)
  } else {
    unpacked = book_rise(edit @books, level, final)
    if @is_working { @owed += unpacked }
  }
}

// Whether any pasta that's here has to be thrown out. Nobody knows what unexplained pasta is, so it
// can't be packed or added to.
fn Silo.is_pasta_scrap(self, soon: Time) -> Bool {
  match @condition() {
    // A lot that's due by `soon` explains it, and so does one that did at the last reading.
    :unused => @is_empty() and not @incoming.any(lot => lot.due <= soon)
    :in_use | :emptied_of_egg => false
    :to_be_cleaned | :spoiled => true
  }
}

// Whether a reading shows a real change, and not just the sensor's error or pasta that's early.
fn Silo.believes(self, level: Grams, was_packing: Bool, soon: Time, error: Grams) -> Bool {
  if level == 0 or not @is_working { return true }

  // The reading that was last believed may have been as far out the other way.
  if level < @level { return was_packing or @level - level > 2 * error }
  excess = level - @level - 2 * error

  // Most readings are settled without a look through the lots, of which there may be thousands.
  if excess <= 0 and not @is_empty() { return false }
  early = dry_of(@incoming.filter(lot => lot.due <= soon))
  prove early == due_of(@incoming, dry_by(soon))
  excess > early or (@is_empty() and early == 0)
}

// Brings the stock down to this level, and returns how much of what's `owed` that gives back. The
// rise that took packed pasta may have been false, so a fall undoes that first.
fn book_fall(edit books: Books, level: Grams, owed: Total, is_packed: Bool) -> Total {
  proved require level <= books.stored and books.total() <= max_total

  fall = books.stored - level
  repaid = min(fall, owed)
  packed = if is_packed { fall } else { repaid }
  books.stored = level
  books.packed += packed
  books.scrapped += fall - packed
  repaid
}

// Brings the stock up toward this level, with the scrap and then the packed pasta that aren't
// `final`, and returns how much was packed. Earlier readings were too low, and without this a
// sensor's noise would add up in the books.
fn book_rise(edit books: Books, level: Grams, final: Books) -> Total {
  proved require level >= books.stored
  proved require final.packed <= books.packed and final.scrapped <= books.scrapped

  rise = level - books.stored
  unscrapped = min(rise, books.scrapped - final.scrapped)
  unpacked = min(rise - unscrapped, books.packed - final.packed)
  books.scrapped -= unscrapped
  books.packed -= unpacked
  books.stored += unscrapped + unpacked
  unpacked
}
