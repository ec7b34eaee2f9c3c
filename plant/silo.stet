// One silo, and the lots in the dryers that it has promised room to. Only this module can change a
// silo, so its claims hold whatever the planner decides.

part readings

import bytes { Bytes }
import ./accounts { has_booked_reading, has_stored_arrivals, is_noise }
import ./books { Books, Measure, dry_by, dry_of, due_of, moisture_by, moisture_of, weight_of }
import ./pasta { Grams, Lot, Pasta, Time, Total, max_grams, max_total }

pub type Silo {
  pub readonly capacity: Grams,
  // What it holds or is waiting for. An empty silo keeps this until it's given to other pasta.
  pub readonly pasta: Pasta? = none,
  // The last reading that was believed, plus what has come due since.
  pub readonly level: Int where 0 <= it <= 2 * max_grams = 0,
  // Believed or not. If it's above 0, there's pasta here even if none has come due.
  pub readonly last_reading: Grams = 0,
  pub readonly incoming: List<Lot> = [],
  // The dry weight of the incoming lots.
  pub readonly booked: Grams = 0,
  // Egg pasta has been sent here since the last cleaning.
  pub readonly has_egg: Bool = false,
  // Nothing goes in, and nothing is packed, until it has been cleaned or the order is withdrawn.
  pub readonly awaits_cleaning: Bool = false,
  // It has had pasta to throw out since the last cleaning, so that order can't be withdrawn.
  pub readonly has_held_scrap: Bool = false,
  pub readonly is_working: Bool = true,
  // What became of the lots that have landed here.
  pub readonly books: Books = Books {},
  // What rises have taken from the packed weight, and falls haven't yet given back.
  pub readonly owed: Total = 0,
  // What no reading can take back: the books as they stood when this pasta first landed, any more
  // that was scrapped before the last repair, and any more that was packed before the rest was to
  // be thrown out. It's none until this pasta has landed.
  final_books: Books? = none,
}
  claim @booked == @incoming.sum(lot => lot.dry)
  claim @level + @booked <= 2 * max_grams
  claim @books.drying == 0 and @books.stored <= @level
  claim if @final_books is some(final) {
    final.packed <= @books.packed and final.scrapped <= @books.scrapped
  }
  // A rise takes back all that it can, and the scrap first.
  claim if @books.stored < @level { @books.packed == @final_packed() }
  claim if @books.stored < @level or @owed > 0 { @books.scrapped == @final_scrap() }
  claim @owed <= @books.stored and (@is_working or @owed == 0)
  claim if @final_books is none { @books.stored == 0 }
  claim every method { @capacity == old @capacity }
  // **No mixing.** It takes one kind of pasta, which changes only while it's empty. Only a reading
  // can show that it has emptied.
  claim every lot in @incoming { @pasta == lot.pasta }
  claim every method {
    if @pasta != old @pasta { (old self).holds_nothing() and @holds_nothing() }
  }
  claim every method except [read_level] {
    @level >= old @level and @last_reading == old @last_reading
  }
  // **No egg in plain pasta.** Egg marks the silo until it's cleaned, and keeps plain pasta out.
  claim every lot in @incoming { lot.pasta.has_egg == @has_egg and not lot.is_tainted }
  claim if @has_egg { @pasta is some(pasta) and pasta.has_egg }
  claim if @final_books is not none or not (@holds_nothing() or @awaits_cleaning) {
    @pasta is some(pasta) and pasta.has_egg == @has_egg
  }
  claim every method except [clean] {
    if old @has_egg { @has_egg }
  }
  // Only a cleaning puts it back in use, unless its own egg pasta turns up again.
  claim if @has_held_scrap { @awaits_cleaning }
  claim every method except [clean] {
    if old @has_held_scrap { @has_held_scrap }
  }
  claim every method except [clean] {
    has_turned_up = (old self).may_still_hold_egg() and @last_reading > 0
    if old @awaits_cleaning { @awaits_cleaning != has_turned_up }
  }
  // **A dump is never packed.**
  claim every method {
    if not old @is_working { @books.packed <= old @books.packed }
  }
  // **A repair makes scrap final.** It covers all the scrap so far, and what's final stays so.
  claim @final_scrap() <= @books.scrapped
  claim every method { @final_scrap() >= (old self).final_scrap() }
  claim every method {
    if @is_working and not old @is_working { @final_scrap() >= old @books.scrapped }
  }

pub Silo is Bytes

// Where a silo stands between one cleaning and the next, whether or not it's broken.
type Condition =
  // It's in service, and none of its pasta has landed yet.
  | unused
  // It's in service, and its pasta has landed, though that may all have gone since.
  | in_use
  // It was ordered cleaned once its good egg pasta had gone. Pasta that turns up is that again.
  | emptied_of_egg
  // It was ordered cleaned, and has had no good pasta that could turn up again.
  | to_be_cleaned
  // It has had pasta to throw out. All that's found in it is scrap until it's cleaned.
  | spoiled

// A save's bytes have the fields that this comes from, so it's worked out here and isn't stored.
fn Silo.condition(self) -> Condition {
  has_landed = @final_books is not none
  if not @awaits_cleaning {
    return if has_landed { :in_use } else { :unused }
  }

  if @has_held_scrap { return :spoiled }

  // This is for a save of version 1, which lacks `has_held_scrap`. Only scrap gets a silo ordered
  // cleaned while it has pasta in it or on its way. A vacant one is taken to have had none.
  if not @is_vacant() { return :spoiled }

  if @has_egg and has_landed { :emptied_of_egg } else { :to_be_cleaned }
}

// All the pressed weight that this silo accounts for.
pub spec fn Silo.weight(self) -> Int { weight_of(@incoming) + @books.total() }

// Whether it's empty. Claims use this, so that a slip in `is_empty` can't change them too.
pub spec fn Silo.holds_nothing(self) -> Bool { @level == 0 and @last_reading == 0 }

// Whether it was emptied of good egg pasta, and hasn't since been cleaned or given to other pasta.
pub spec fn Silo.may_still_hold_egg(self) -> Bool {
  @holds_nothing()
    and @incoming.size == 0
    and @has_egg
    and @final_books is not none
    and not @has_held_scrap
}

// The scrap that no reading can take back.
pub spec fn Silo.final_scrap(self) -> Int { @final_books?.scrapped else @books.scrapped }

// The packed weight that no reading can take back.
pub spec fn Silo.final_packed(self) -> Int { @final_books?.packed else @books.packed }

// Whether all that has changed is what it expects, and what it's to be used for while it's empty.
pub spec fn Silo.is_replanned(self, before: Silo) -> Bool {
  @capacity == before.capacity
    and @level == before.level
    and @last_reading == before.last_reading
    and @books == before.books
    and @owed == before.owed
    and @is_working == before.is_working
    and @final_scrap() >= before.final_scrap()
    and (@has_egg or not before.has_egg)
    and (@awaits_cleaning or not before.awaits_cleaning)
    and (@holds_nothing()
      or (@pasta == before.pasta and @awaits_cleaning == before.awaits_cleaning))
}

// Whether all that has changed is that some lots have landed.
pub spec fn Silo.has_only_landed(self, before: Silo) -> Bool {
  @level >= before.level
    and @last_reading == before.last_reading
    and @has_kept_room(before)
    and @has_egg == before.has_egg
    and @awaits_cleaning == before.awaits_cleaning
    and (not @awaits_cleaning or @may_still_hold_egg() == before.may_still_hold_egg())
    and @is_working == before.is_working
    and @books.packed == before.books.packed
    and @owed == before.owed
    and @books.scrapped == before.books.scrapped
    and @final_scrap() == before.final_scrap()
}

// Whether it has all the room that it had, and can still take what it had promised to.
pub spec fn Silo.has_kept_room(self, before: Silo) -> Bool {
  @capacity == before.capacity
    and @pasta == before.pasta
    and @level + @booked <= before.level + before.booked
    and @incoming.size <= before.incoming.size
    and (@is_vacant() or not before.is_vacant())
    and (@is_working or not before.is_working)
    and (before.awaits_cleaning or not @awaits_cleaning)
}

pub fn Silo.new(capacity: Grams) -> Silo {
  claim result.weight() == 0

  Silo { capacity }
}

// It keeps all its bookings, even those that no longer fit. The next plan sheds them.
pub fn Silo.with_capacity(self, capacity: Grams) -> Silo { Silo { ..self, capacity } }

pub fn Silo.is_usable(self) -> Bool { @is_working and not @awaits_cleaning }

pub fn Silo.is_empty(self) -> Bool { @level == 0 and @last_reading == 0 }

// Whether it's empty, with nothing on its way.
pub fn Silo.is_vacant(self) -> Bool { @is_empty() and @incoming.is_empty() }

// The dry weight of all the lots that have ever landed here.
pub fn Silo.landed(self) -> Total {
  proved require @books.total() <= max_total

  @books.stored + @books.packed + @books.scrapped
}

// What a packer could take from it now.
pub fn Silo.packable(self) -> Pasta? {
  if @is_usable() and not @is_empty() { @pasta } else { none }
}

// Whether it could be given over to this pasta now.
pub fn Silo.can_switch_to(self, pasta: Pasta) -> Bool {
  // The planner's claims rest on this function, so it has its own.
  claim if not @holds_nothing() or @incoming.size > 0 { not result }
  claim if @awaits_cleaning or not @is_working { not result }
  claim if @has_egg and not pasta.has_egg { not result }
  claim if @holds_nothing() and @incoming.size == 0 and @is_working and not @awaits_cleaning {
    if pasta.has_egg or not @has_egg { result }
  }

  @is_usable() and @is_vacant() and (pasta.has_egg or not @has_egg)
}

// How much more of this pasta it could take if no packer ever emptied it.
pub fn Silo.room_for(self, pasta: Pasta) -> Grams {
  // **No silo overflows.** The planner's claims rest on this function, so it has its own.
  spec due_to_hold = @level + @incoming.sum(lot => lot.dry)
  claim (result > 0)
    == (@pasta == pasta and @is_working and not @awaits_cleaning and due_to_hold < @capacity)
  claim if result > 0 { due_to_hold + result == @capacity }

  if @is_usable() and @pasta == pasta { max(@capacity - @level - @booked, 0) } else { 0 }
}

pub fn Silo.switch_to(edit self, pasta: Pasta) {
  require @can_switch_to(pasta)
  claim @weight() == (old self).weight()

  if @pasta != pasta { (@pasta, @final_books) = (pasta, none) }
}

// Promises room to a lot that's still drying.
pub fn Silo.book(edit self, lot: Lot) {
  require @pasta == lot.pasta and not lot.is_tainted and lot.dry <= @room_for(lot.pasta)
  claim @weight() == (old self).weight() + lot.weight()
  claim @room_for(lot.pasta) == (old self).room_for(lot.pasta) - lot.dry

  @incoming.push(lot)
  @booked += lot.dry

  // This doesn't wait for the lot to land, since its first pieces may come early.
  if lot.pasta.has_egg { @has_egg = true }
}

// Gives up the lots that are due in a span of time, for the caller to account for.
pub fn Silo.recall(edit self, from: Int, to: Int) -> List<Lot> {
  claim @weight() + weight_of(result) == (old self).weight()
  claim every lot in result { @pasta == lot.pasta }
  claim every measure: Measure {
    due_of(@incoming, measure) + due_of(result, measure) == due_of(old @incoming, measure)
  }

  lots = @incoming.filter(lot => from <= lot.due <= to)
  @incoming.retain(lot => not from <= lot.due <= to)
  prove lots.sum(lot => lot.dry) <= @booked
  @booked -= dry_of(lots)
  lots
}

// Whether it can take in all that it has promised room to.
pub fn Silo.can_keep_promises(self) -> Bool {
  // **No silo overflows.** The planner's claims rest on this function, so it has its own.
  spec would_overflow = @level + @incoming.sum(lot => lot.dry) > @capacity
  claim result != (@incoming.size > 0 and (would_overflow or @awaits_cleaning or not @is_working))

  @incoming.is_empty() or (@is_usable() and @level + @booked <= @capacity)
}

// Gives up its latest bookings until it can keep the rest, after a breakdown or a high reading.
pub fn Silo.shed(edit self) -> List<Lot> {
  claim @weight() + weight_of(result) == (old self).weight()
  claim every measure: Measure {
    due_of(@incoming, measure) + due_of(result, measure) == due_of(old @incoming, measure)
  }

  claim @can_keep_promises()
  claim if (old self).can_keep_promises() { result.is_empty() and identical(self, old self) }

  var lots = List<Lot>()
  while not @can_keep_promises() {
    lot = @incoming.pop() else never  // A silo with no bookings can keep them.
    @booked -= lot.dry
    lots.push(lot)
  }

  lots
}

// Takes in the lots that have come out of their dryers.
pub fn Silo.land(edit self, now: Time) {
  proved require @weight() <= max_total
  claim @weight() == (old self).weight()
  claim has_stored_arrivals(self, old self, now) and @has_only_landed(old self)
  claim every lot in @incoming { lot.due > now and (old @incoming).has(lot) }
  claim every measure: Measure {
    due_of(@incoming, measure)
      == due_of(old @incoming, measure) - due_of(old @incoming, measure.until(now))
  }

  lots = @recall(0, now)

  // This makes the proof quick.
  prove lots.sum(lot => lot.dry) == due_of(old @incoming, dry_by(now))
    and lots.sum(lot => lot.moisture) == due_of(old @incoming, moisture_by(now))

  if lots.is_empty() { return }

  prove lots.sum(lot => lot.dry) + lots.sum(lot => lot.moisture)
    == weight_of(lots)
    <= max_total - @books.total()
  if @final_books is none { @final_books = @books }

  // It lands on scrap. Only a silo from a save of version 1 isn't marked for that already.
  if @awaits_cleaning { @has_held_scrap = true }

  dry = dry_of(lots)
  @level += dry
  @books.stored += dry
  @books.moisture_lost += moisture_of(lots)
}

pub fn Silo.set_working(edit self, is_working: Bool) {
  is_repair = is_working and not @is_working
  if is_repair and edit @final_books is some(final) { final.scrapped = @books.scrapped }
  @is_working = is_working

  // All that a broken silo loses is scrap, and nothing is owed after its repair.
  if not is_working { @owed = 0 }
}

pub fn Silo.order_cleaning(edit self) { @awaits_cleaning = true }

pub fn Silo.clean(edit self) {
  require @is_vacant()

  (@has_egg, @awaits_cleaning, @has_held_scrap, @final_books) = (false, false, false, none)
}
