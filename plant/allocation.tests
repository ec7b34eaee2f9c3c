import ./samples {
  egg_fusilli, egg_penne, empty_silos, fusilli, lot_of, pack_down, penne, silo_holding,
}

fn emptied_egg_silo() -> Silo {
  var silo = silo_holding(egg_penne, 400)
  pack_down(edit silo, to: 0)
  silo
}

fn being_cleaned(silos: [Silo]) -> List<Bool> { silos.map(silo => silo.awaits_cleaning) }

test "a product is given just the silos that it needs" {
  var silos = [silo_holding(penne, 400)] + empty_silos(3)
  allocation = allocate(edit silos, Map.of_pairs([(penne, 1600)]), [])
  expect allocation == Allocation { short_of_room: Set(), clearing: none }
  expect silos.map(silo => silo.pasta) == [penne, penne, none, none]
}

test "the last empty silo goes to the product with the fewest" {
  var silos = [silo_holding(penne, 1000)] + empty_silos(1)
  allocation = allocate(edit silos, Map.of_pairs([(penne, 5000), (fusilli, 1)]), [])
  expect allocation.short_of_room == Set.of([penne])
  expect silos[1].pasta == fusilli
}

test "egg pasta reuses an egg silo, and leaves the clean one" {
  var silos = empty_silos(1) + [emptied_egg_silo(), emptied_egg_silo()]
  _ = allocate(edit silos, Map.of_pairs([(egg_fusilli, 500)]), [])
  expect silos.map(silo => silo.pasta) == [none, egg_fusilli, egg_penne]
  expect being_cleaned(silos) == [false, false, false]
}

test "plain pasta has just one egg silo cleaned, however often it asks" {
  var silos = List.filled(3, emptied_egg_silo())
  for _ in 0..3 {
    _ = allocate(edit silos, Map.of_pairs([(penne, 500), (egg_penne, 500)]), [])
  }

  expect being_cleaned(silos) == [true, false, false]
  expect silos.all(silo => silo.room_for(penne) == 0)
}

test "just enough egg silos are cleaned for the pasta that's at risk, and then for its press" {
  (at_risk, wanted, cleanings) = each((1000, 0, 1), (1001, 0, 2), (600, 400, 1), (600, 401, 2))
  var silos = List.filled(3, emptied_egg_silo())
  var wanted_room = Map.of_pairs([(egg_penne, 500)])
  if wanted > 0 { wanted_room[penne] = wanted }
  for _ in 0..3 {
    _ = allocate(edit silos, wanted_room, [lot_of(penne, 100), lot_of(penne, at_risk - 100)])
  }

  expect silos.count(silo => silo.awaits_cleaning) == cleanings
}

test "no silo is freed for tainted pasta" {
  var silos = [emptied_egg_silo(), silo_holding(fusilli, 100)]
  tainted = Lot { ..lot_of(penne, 400), is_tainted: true }
  allocation = allocate(edit silos, Map.of_pairs([(egg_penne, 500)]), [tainted])
  expect allocation == Allocation { short_of_room: Set(), clearing: none }
  expect being_cleaned(silos) == [false, false]
}

test "empty egg silos are cleaned once no egg pasta is being made" {
  var silos = [emptied_egg_silo(), silo_holding(egg_penne, 1)] + empty_silos(1)
  _ = allocate(edit silos, Map(), [])
  expect being_cleaned(silos) == [true, false, false]
}

test "a product with no silo has the emptiest one cleared, but not another's last" {
  var silos = [silo_holding(penne, 900), silo_holding(penne, 700), silo_holding(egg_penne, 100)]
  wanted = Map.of_pairs([(penne, 500), (egg_penne, 500), (fusilli, 500)])
  expect allocate(edit silos, wanted, []).clearing == 1
  expect allocate(edit silos, Map.of_pairs([(penne, 500), (fusilli, 500)]), []).clearing == 2
  expect allocate(edit silos, Map.of_pairs([(penne, 500)]), []).clearing is none
}
