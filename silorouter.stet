// Routes pasta from dryers into silos and on to packing machines, for a supervisor program in C.
// Weights are in grams, rates in grams an hour, and times in seconds on a clock that never jumps.

// A panic would abort the plant's supervisor, and an endless loop would hang it.
must not panic
must terminate

part claim_terms, recording, refusals, restoring, shift_proof

import bytes { Bytes }
import ./plant/accounts {
  adds_up, has_booked_reading, has_kept_later_lots, has_spilled, has_stored_arrivals, is_noise,
}
import ./plant/allocation { allocate }
import ./plant/books { Books, Measure, dry_by, dry_of, due_of, moisture_by, weight_of }
import ./plant/continuity
import ./plant/effects
import ./plant/envelope
import ./plant/landing { land_all, spill }
import ./plant/line { Line, PressJob }
import ./plant/orders { Arrival, Orders, PressOrder, arrivals, packer_order, silo_order }
import ./plant/overtaking { lines_with_slower_plain }
import ./plant/pacing {
  Outlook, dry_rates, load_at, ordered_load, pace, packers_keep_up, wanted_room,
}
import ./plant/packer { Packer }
import ./plant/packing { Packing }
import ./plant/pasta {
  Grams, Lot, Pasta, Product, Seconds, Time, Total, hour, latest_call, max_grams, max_seconds,
  max_time, max_total,
}
import ./plant/placement { are_reassigned }
import ./plant/reports { Machine, Refusal, Report }
import ./plant/routing {
  all_due, all_keep_promises, are_replanned, first_due_of_each, load_of, none_tainted, room_in,
  route, weight_in,
}
import ./plant/safety {
  has_room_for_bookings, is_safe_arrival, is_safe_packing, is_safe_pressing, keeps_egg_behind,
  lots_like, scraps_nothing, share_no_silo,
}
import ./plant/setup { BadSetup, Misfit, Setup, is_grams, max_machines }
import ./plant/silo { Silo }
import ./plant/soundness { Site, is_drying, is_known, is_sound }
import ./plant/status { Status, line_status, packer_status, silo_status }
import ./plant/validity
import ./plant/situation { Situation }

pub type Plant {
  setup: Setup,
  lines: List<Line>,
  silos: List<Silo>,
  packing: Packing,
  // The lots in the dryers that have no silo.
  unrouted: List<Lot> = [],
  // What became of the lots that came out with no silo.
  spilled: Books = Books {},
  // The silo that the last plan closed, so that it can be emptied for another product.
  clearing: Size? = none,
  pressed: Total = 0,
  now: Time = 0,
}
  // This stops a few made-up bytes from asking for a lot of memory.
  where lines.size <= max_machines and silos.size <= max_machines
  claim validity.is_good_setup(@setup) and @now <= latest_call
  claim @lines.size == @setup.lines.size and @silos.size == @setup.silo_capacities.size
  claim @packing.packers.size == @setup.packer_speeds.size and @packing.silo_count() == @silos.size
  claim if @clearing is some(at) { at < @silos.size }
  claim every at, line in @lines {
    line.drying_time > @setup.period
      and line.slowest_rate == @setup.lines[at].slowest_rate
      and line.empty_at <= @now + max_seconds
  }
  claim every line in @lines {
    if line.job is some(job) { effects.is_pasta_of(job.pasta, job.pasta.product, @setup) }
  }
  claim every method { @setup == old @setup }
  // **Nothing goes missing.**
  claim @pressed == weight_in(@silos) + weight_of(@unrouted) + @spilled.total()
  claim @spilled.drying == 0 and @spilled.stored == 0 and @spilled.packed == 0
  // The lots and the silos agree with the recipes, the lines and the clock.
  claim is_sound(@silos, @unrouted, @setup, @lines, @now)
  // Nothing stays in a dryer past its time. A reader can't test this, but it follows from the last.
  claim every measure: Measure {
    measure.due_by > @now or all_due(@silos, @unrouted, measure) == 0
  }
  claim every at, silo in @silos { silo.capacity == @setup.silo_capacities[at] }
  // **No mixing.** A silo's product changes only while it's empty.
  claim every method {
    every at, was in old @silos {
      @silos[at].pasta == was.pasta or (was.holds_nothing() and @silos[at].holds_nothing())
    }
  }
  // **A dump is never packed.**
  claim every method {
    every at, was in old @silos {
      was.is_working or @silos[at].books.packed <= was.books.packed
    }
  }
  // **What's thrown out is never packed.**
  claim every method {
    every at, was in old @silos {
      is_to_be_scrapped = was.awaits_cleaning and not was.holds_nothing()
      not is_to_be_scrapped or @silos[at].books.packed == was.books.packed
    }
  }
  // **A false reading unpacks nothing.** While a silo works, what's packed or owed never falls.
  // But nothing is owed from pasta that's thrown out.
  claim every method {
    every at, was in old @silos {
      silo = @silos[at]
      owed = if silo.has_held_scrap { 0 } else { was.owed }
      not silo.is_working or silo.books.packed + silo.owed >= was.books.packed + owed
    }
  }
  // **A repair makes scrap final.** A silo's scrap is never less than its final scrap.
  claim every method {
    every at, was in old @silos {
      is_repaired = @silos[at].is_working and not was.is_working
      @silos[at].final_scrap() >= if is_repaired { was.books.scrapped } else { was.final_scrap() }
    }
  }

// Reading a save tests the claims about its state, for the plant and for each of its parts. So a
// restored plant has all that the proofs rely on, wherever its bytes came from.
Plant is Bytes

// Why a restore was refused. It's the first of these that applies.
pub type BadRestore =
  | bad_setup(BadSetup)
  // The save is damaged, is of an unknown version, or contradicts itself.
  | unreadable
  | misfit(Misfit)

// Starts with a plant that's empty, clean and in working order.
export fn Plant.new(setup: Setup) -> Plant fails BadSetup {
  claim succeeds == validity.is_good_setup(setup)
  claim if succeeds {
    result.setup == setup and result.pressed == 0 and result.now == 0
  }

  claim if succeeds {
    every at, line in result.lines { line.drying_time == setup.lines[at].drying_time }
  }

  if setup.fault() is some(fault) { fail fault }

  packers = setup.packer_speeds.map(speed => Packer.new(speed))
  Plant {
    setup,
    lines: setup.lines.map(line => Line.new(line.drying_time, line.slowest_rate)),
    silos: setup.silo_capacities.map(capacity => Silo.new(capacity)),
    packing: Packing.new(packers, setup.silo_capacities.size),
  }
}

// The plant's whole state, for the supervisor to store.
export fn Plant.save(self) -> List<u8> {
  claim @is_saved_as(result)

  envelope.wrap(bytes.encode(self))
}

// Carries on from a save. The clock stands at the last report or plan that was accepted before it.
// The setup may add recipes and machines, and may change anything but an old recipe or drying time.
// An old line keeps its current drying time, and the period has to be shorter than that.
export fn Plant.restore(save: [u8], setup: Setup) -> Plant fails BadRestore {
  spec is_good_setup = validity.is_good_setup(setup)

  claim (fails :bad_setup(_)) == not is_good_setup
  claim if is_good_setup and not envelope.is_intact(save) { fails :unreadable }
  claim if succeeds { result.setup == setup }

  // A true save is refused only for the first part of the setup that doesn't fit.
  claim every saved: Plant {
    if is_good_setup and saved.is_saved_as(save) {
      if validity.can_replace(setup, saved.setup, saved.lines) {
        succeeds
      } else {
        fails :misfit(_)
      }
    }
  }

  claim every saved: Plant {
    if saved.is_saved_as(save) {
      if fails :misfit(misfit) {
        validity.is_first_misfit(misfit, setup, saved.setup, saved.lines)
      }
    }
  }

  // **A restart changes nothing,** with the same setup.
  claim every saved: Plant {
    if saved.is_saved_as(save) and setup == saved.setup { succeeds and identical(result, saved) }
  }

  // **A restore loses nothing,** whatever the setup.
  claim every saved: Plant {
    if saved.is_saved_as(save) and succeeds { result.carries_on(saved) }
  }

  if setup.fault() is some(fault) { fail :bad_setup(fault) }
  contents = envelope.unwrap(save) else fail :unreadable
  saved = bytes.try_decode<Plant>(contents) else fail :unreadable
  if setup.misfit(saved.setup, saved.lines) is some(misfit) { fail :misfit(misfit) }
  saved.with_setup(setup)
}

// Records something that has happened in the plant.
export fn Plant.report(edit self, now: Int, report: Report) fails Refusal {
  spec is_bad_time = validity.is_bad_time(now, old @now)
  spec is_unknown_machine = validity.names_unknown_machine(report, old @setup)
  spec is_unknown_recipe = validity.names_unknown_recipe(report, old @setup)
  spec is_out_of_range = validity.is_out_of_range(report, old @pressed, old @setup.period)
  spec is_in_use =
    validity.cleans_machine_in_use(report, now, old @lines, old @silos, old @packing.packers)

  // **A bad report does no harm.** It's refused with a true reason, and any other is accepted.
  claim fails
    == (is_bad_time or is_unknown_machine or is_unknown_recipe or is_out_of_range or is_in_use)
  claim if fails :bad_time { is_bad_time }
  claim if fails :unknown_machine { is_unknown_machine }
  claim if fails :unknown_recipe { is_unknown_recipe }
  claim if fails :out_of_range { is_out_of_range }
  claim if fails :in_use { is_in_use }
  claim if fails { identical(self, old self) } else { @now == now }

  // It reaches its own machine, and no other.
  claim if succeeds { @machines_follow(old self, report) }

  // **Nothing goes missing.**
  claim if succeeds {
    @pressed == old @pressed + if report is :pressed(it) { it.grams } else { 0 }
  }

  // **A jam costs no pasta.** Nothing that happens to a packer takes room, or unroutes a lot.
  claim if succeeds {
    @room_follows(old self, report) and @unrouted_follow(old self, report)
  }

  // Each gram goes to the right account.
  claim if succeeds { @books_follow(old self, report) }

  // Pressed pasta is due one drying time later, less its recipe's moisture, and nothing else is.
  claim if succeeds {
    every measure: Measure {
      @due(measure)
        == (old self).due_after(@now, measure)
          + effects.pressed_part(report, now, old @lines, @setup, measure)
    }
  }

  if @refusal(now, report) is some(refusal) { fail refusal }
  @advance(now)
  @record(report)
}

// Decides what the plant does next. Call it at least once in each period, after reporting all that
// has been pressed. Orders change only here, and the library takes it that they're followed.
export fn Plant.plan(edit self, now: Int) -> Orders fails Refusal {
  claim fails == validity.is_bad_time(now, old @now)
  claim if fails { identical(self, old self) } else { @now == now }
  claim @pressed == old @pressed

  // Each gram goes to the right account, and a silo has a packer if these orders give it one.
  claim if succeeds { has_spilled(@spilled, old @spilled, old @unrouted, @now) }
  claim if succeeds {
    every at, was in old @silos { has_stored_arrivals(@silos[at], was, @now) }
  }

  claim if succeeds {
    every at in 0..@silos.size {
      @packing.has_packer(at) == result.packers.any(order => order is :pack(it) and it.silo == at)
        and @packing.was_drawn(at) == (@packing.has_packer(at) or (old @packing).was_drawn(at))
    }
  }

  // A plan changes where pasta goes, but not what it is, when it comes out or how much is moisture.
  claim if succeeds {
    every measure: Measure { @due(measure) == (old self).due_after(@now, measure) }
  }

  // A plan changes no job or speed, repairs and breaks nothing, and takes no egg mark off.
  claim @lines == old @lines and are_reassigned(@packing.packers, old @packing.packers)
  claim every at, was in old @silos {
    @silos[at].is_working == was.is_working and (@silos[at].has_egg or not was.has_egg)
  }

  // **No mixing.** Nor does it forget a reading.
  claim every at, was in old @silos { @silos[at].last_reading == was.last_reading }

  // **No silo overflows.**
  claim if succeeds {
    every silo in @silos { has_room_for_bookings(silo) }
  }

  // **A jam costs no pasta.** All that the presses may make already has room.
  claim if succeeds {
    every pasta: Pasta {
      ordered_load(@lines, result.presses, @setup.period, pasta) <= room_in(@silos, pasta)
    }
  }

  // **A jam costs no pasta.** If what was pressed since the last plan has room, it gets a silo.
  claim if succeeds and (old self).has_room_for_all() {
    scraps_nothing(result) and @has_room_for_all() and every lot in @unrouted { lot.dry == 0 }
  }

  // The arrivals are exactly the lots that come out before the orders expire.
  claim if succeeds { result.expires_at == now + @setup.period }
  claim if succeeds {
    every each: Arrival {
      result.arrivals.count_of(each)
        == if each.due <= result.expires_at { lots_like(each, @silos, @unrouted) } else { 0 }
    }
  }

  claim if succeeds {
    result.presses.size == @lines.size
      and result.silos.size == @silos.size
      and result.packers.size == @packing.packers.size
  }

  // **A silo has at most one packer.**
  claim if succeeds { share_no_silo(result.packers) }

  // **No mixing, no egg in plain pasta, and a broken machine gets no work,** in the orders that the
  // supervisor is given.
  claim if succeeds {
    every arrival in result.arrivals { is_safe_arrival(arrival, @silos) }
  }

  claim if succeeds {
    every at, packer in @packing.packers { is_safe_packing(result.packers[at], packer, @silos) }
  }

  claim if succeeds {
    every at, line in @lines { is_safe_pressing(result.presses[at], line) }
  }

  claim if succeeds {
    keeps_egg_behind(result.presses, @unrouted, @lines, @now) and every silo in @silos {
      keeps_egg_behind(result.presses, silo.incoming, @lines, @now)
    }
  }

  if not @is_valid_time(now) { fail :bad_time }
  @advance(now)
  spec landed = @silos
  spec had_room = @has_room_for_all()
  route(edit @silos, edit @unrouted, @clearing)
  prove if had_room {
    every lot in @unrouted {
      not lot.is_tainted and lot.dry == 0 and load_of(@unrouted, lot.pasta) == 0
    }
  }

  prove @unrouted.sum(lot => if lot.is_tainted { 0 } else { lot.dry })
    <= weight_of(@unrouted)
    <= max_total
  grams_at_risk = @unrouted.sum(lot => if lot.is_tainted { 0 } else { lot.dry })
  allocation = allocate(edit @silos, wanted_room(@lines, @setup.warning_time), @unrouted)
  @clearing = allocation.clearing
  prove are_replanned(@silos, landed)

  situation = Situation {
    now,
    period: @setup.period,
    shortest_run: @setup.shortest_run,
    sensor_error: @setup.sensor_error,
    short_of_room: allocation.short_of_room,
    at_risk: first_due_of_each(@unrouted),
    clearing: @clearing,
    dry_rates: dry_rates(@lines),
    packers_keep_up: packers_keep_up(@lines, @packing.packers),
  }

  @packing.assign(@silos, situation)

  outlook = Outlook {
    now,
    period: @setup.period,
    warning_time: @setup.warning_time,
    clearing: @clearing,
    with_slower_plain: lines_with_slower_plain(@lines, @silos, @unrouted, now),
  }

  expires_at = now + @setup.period
  Orders {
    expires_at,
    arrivals: arrivals(@silos, @unrouted, (_, due) => due <= expires_at),
    presses: pace(@lines, @silos, @packing.packers, outlook),
    silos: @silos.map(silo_order),
    packers: @packing.packers.map(packer_order),
    grams_at_risk,
  }
}

// Everything that's in a line's dryer, earliest first, with where the last plan sends it.
export fn Plant.dryer_contents(self, line: Int) -> List<Arrival> fails Refusal {
  claim succeeds == (0 <= line < @setup.lines.size)
  claim if succeeds {
    every each: Arrival {
      result.count_of(each)
        == if each.line == line { lots_like(each, @silos, @unrouted) } else { 0 }
    }
  }

  if not @has(:line(line)) { fail :unknown_machine }
  arrivals(@silos, @unrouted, (from, _) => from == line)
}

// All that has been reported pressed.
export fn Plant.total_pressed(self) -> Int { @pressed }

// Where that pasta was at the time of the last report or plan.
export fn Plant.books(self) -> Books {
  // **Nothing goes missing.**
  claim result.total() == @total_pressed()
  claim adds_up(result, @silos, @unrouted, @spilled)

  var books = @spilled.plus(books_of_drying(@unrouted))
  for at, silo in @silos {
    invariant books.total() + weight_in(@silos[at..]) == @pressed
    invariant adds_up(books, @silos[..at], @unrouted, @spilled)

    books = books.plus(silo.books).plus(books_of_drying(silo.incoming))
  }

  books
}

// The plant's clock, and the state of each machine at that time.
export fn Plant.status(self) -> Status {
  Status {
    now: @now,
    lines: @lines.map(line_status),
    silos: @silos.map(silo_status),
    packers: @packing.packers.map(packer_status),
  }
}

fn books_of_drying(lots: [Lot]) -> Books {
  proved require weight_of(lots) <= max_total

  Books { drying: lots.sum(lot => lot.dry + lot.moisture) }
}
