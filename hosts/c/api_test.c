// Tests what only C can show: that results cross the boundary intact, that bad numbers are refused
// without stopping the process, and that the largest plant works.
#include <stdio.h>
#include <stdlib.h>
#include <string.h>

#include "silorouter.h"

#define CHECK(condition)                                              \
  do {                                                                \
    if (!(condition)) {                                               \
      fprintf(stderr, "%s:%d: %s\n", __FILE__, __LINE__, #condition); \
      exit(1);                                                        \
    }                                                                 \
  } while (0)

enum { MOST_MACHINES = 1000, MOST_GRAMS = 1000000000, MOST_SECONDS = 1000000, ACCEPTED = -1 };

// It has `count` machines of each kind, and its pasta loses a fifth of its weight. Its lists are
// good until the next call.
static silorouter_Setup setup_of(size_t count, int64_t capacity, int64_t period,
                                 int64_t drying_time) {
  static silorouter_LineSetup lines[MOST_MACHINES + 1];
  static int64_t amounts[MOST_MACHINES + 1];
  for (size_t i = 0; i < count; i++) {
    lines[i] = (silorouter_LineSetup){.drying_time = drying_time, .slowest_rate = 0};
    amounts[i] = capacity;
  }

  static silorouter_Recipe recipe = {.has_egg = false, .moisture_per_kilo = 200};
  return (silorouter_Setup){
      .recipes = {&recipe, 1, 0},
      .lines = {lines, count, 0},
      .silo_capacities = {amounts, count, 0},
      .packer_speeds = {amounts, count, 0},
      .period = period,
      .warning_time = drying_time,
      .shortest_run = drying_time,
  };
}

static silorouter_PlantOrBadSetup make(size_t count, int64_t capacity, int64_t period,
                                       int64_t drying_time) {
  silorouter_Setup setup = setup_of(count, capacity, period, drying_time);
  return silorouter_Plant_new(&setup);
}

static silorouter_PlantOrBadRestore restore(const uint8_t *save, size_t size, silorouter_Setup setup) {
  return silorouter_Plant_restore((silorouter_Bytes){save, size}, &setup);
}

// Saves, frees and restores a plant, which then has to give the same save.
static void restart(silorouter_Plant *plant, silorouter_Setup setup) {
  silorouter_U8List save = silorouter_Plant_save(plant);
  silorouter_drop_Plant(plant);
  silorouter_PlantOrBadRestore restored = restore(save.data, save.size, setup);
  CHECK(restored.kind == silorouter_PlantOrBadRestore_ok);
  *plant = restored.ok;

  silorouter_U8List again = silorouter_Plant_save(plant);
  CHECK(again.size == save.size && memcmp(again.data, save.data, save.size) == 0);
  silorouter_drop_U8List(&again);
  silorouter_drop_U8List(&save);
}

static int send(silorouter_Plant *plant, int64_t now, silorouter_Report report) {
  silorouter_NothingOrRefusal result = silorouter_Plant_report(plant, now, &report);
  return result.kind == silorouter_NothingOrRefusal_ok ? ACCEPTED : result.failed;
}

static silorouter_Report pressed(int64_t line, int64_t shape, int64_t grams) {
  return (silorouter_Report){.kind = silorouter_Report_pressed,
                             .pressed = {.line = line, .product = {.shape = shape}, .grams = grams}};
}

static silorouter_Report drying_time(int64_t line, int64_t seconds) {
  return (silorouter_Report){.kind = silorouter_Report_drying_time,
                             .drying_time = {.line = line, .seconds = seconds}};
}

static silorouter_Orders plan(silorouter_Plant *plant, int64_t now) {
  silorouter_OrdersOrRefusal result = silorouter_Plant_plan(plant, now);
  CHECK(result.kind == silorouter_OrdersOrRefusal_ok);
  return result.ok;
}

static void test_bad_numbers_are_refused(void) {
  CHECK(make(1, INT64_MIN, 60, 3600).failed.kind == silorouter_BadSetup_silo);
  CHECK(make(1, 1000, INT64_MAX, 3600).failed.kind == silorouter_BadSetup_timing);
  CHECK(make(MOST_MACHINES + 1, 1000, 60, 3600).failed.kind == silorouter_BadSetup_too_many_machines);

  silorouter_Setup noisy = {.period = 60, .warning_time = 60, .sensor_error = -1};
  CHECK(silorouter_Plant_new(&noisy).failed.kind == silorouter_BadSetup_sensor_error);

  silorouter_Plant plant = make(1, 1000, 60, 3600).ok;
  int64_t extremes[] = {INT64_MIN, -1, INT64_MAX};
  for (int i = 0; i < 3; i++) {
    CHECK(send(&plant, extremes[i], pressed(0, 0, 1)) == silorouter_Refusal_bad_time);
    CHECK(send(&plant, 0, pressed(extremes[i], 0, 1)) == silorouter_Refusal_unknown_machine);
    CHECK(send(&plant, 0, pressed(0, 0, extremes[i])) == silorouter_Refusal_out_of_range);
    CHECK(send(&plant, 0, drying_time(extremes[i], 0)) == silorouter_Refusal_unknown_machine);
    CHECK(send(&plant, 0, drying_time(0, extremes[i])) == silorouter_Refusal_out_of_range);
    CHECK(silorouter_Plant_plan(&plant, extremes[i]).kind == silorouter_OrdersOrRefusal_failed);
  }

  CHECK(silorouter_Plant_total_pressed(&plant) == 0);
  silorouter_drop_Plant(&plant);
}

static void test_a_dryer_lists_its_pasta(void) {
  silorouter_Plant plant = make(1, 1000, 60, 3600).ok;
  CHECK(send(&plant, 5, pressed(0, 7, 1500)) == ACCEPTED);
  silorouter_Orders orders = plan(&plant, 5);
  CHECK(orders.expires_at == 65 && orders.arrivals.size == 0 && orders.grams_at_risk == 200);

  silorouter_ArrivalList lots = silorouter_Plant_dryer_contents(&plant, 0).ok;
  CHECK(lots.size == 2 && lots.data[0].due == 3605 && lots.data[0].product.shape == 7);
  CHECK(lots.data[0].grams == 1000 && lots.data[0].destination.kind == silorouter_Destination_silo);
  CHECK(lots.data[1].grams == 200 && lots.data[1].destination.kind == silorouter_Destination_no_room);

  silorouter_drop_ArrivalList(&lots);
  silorouter_drop_Orders(&orders);
  silorouter_drop_Plant(&plant);
}

static void test_a_restore_is_refused_with_its_reason(void) {
  silorouter_Plant plant = make(2, 1000, 60, 3600).ok;
  silorouter_U8List save = silorouter_Plant_save(&plant);
  silorouter_drop_Plant(&plant);

  silorouter_PlantOrBadRestore result = restore(NULL, 0, setup_of(2, 1000, 0, 3600));
  CHECK(result.kind == silorouter_PlantOrBadRestore_failed);
  CHECK(result.failed.kind == silorouter_BadRestore_bad_setup);
  CHECK(result.failed.bad_setup.kind == silorouter_BadSetup_timing);

  for (size_t size = 0; size < save.size; size++) {
    result = restore(size ? save.data : NULL, size, setup_of(1, 1000, 60, 3600));
    CHECK(result.kind == silorouter_PlantOrBadRestore_failed);
    CHECK(result.failed.kind == silorouter_BadRestore_unreadable);
  }

  result = restore(save.data, save.size, setup_of(1, 1000, 60, 3600));
  CHECK(result.kind == silorouter_PlantOrBadRestore_failed);
  CHECK(result.failed.kind == silorouter_BadRestore_misfit);
  CHECK(result.failed.misfit.kind == silorouter_Misfit_line && result.failed.misfit.line == 1);
  silorouter_drop_U8List(&save);
}

static void test_a_plant_grows_to_the_most_machines(void) {
  silorouter_Plant plant = make(1, 1000, 60, 3600).ok;
  silorouter_Job job = {.line = 0, .product = {.shape = 7}, .rate = 300};
  CHECK(send(&plant, 5, (silorouter_Report){.kind = silorouter_Report_job, .job = job}) == ACCEPTED);
  CHECK(send(&plant, 5, pressed(0, 7, 500)) == ACCEPTED);
  silorouter_Orders orders = plan(&plant, 9);
  silorouter_U8List save = silorouter_Plant_save(&plant);
  silorouter_drop_Plant(&plant);

  silorouter_PlantOrBadRestore grown =
      restore(save.data, save.size, setup_of(MOST_MACHINES, 2000, 60, 3600));
  CHECK(grown.kind == silorouter_PlantOrBadRestore_ok);
  silorouter_Status status = silorouter_Plant_status(&grown.ok);
  CHECK(status.now == 9 && status.lines.size == MOST_MACHINES);
  CHECK(status.silos.size == MOST_MACHINES && status.packers.size == MOST_MACHINES);
  CHECK(status.lines.data[0].job.is_some && status.lines.data[0].job.value.rate == 300);
  CHECK(status.silos.data[0].incoming == 400 && status.silos.data[0].product.is_some);
  CHECK(status.silos.data[0].product.value.shape == 7 && status.packers.data[0].speed == 1000);
  for (int i = 1; i < MOST_MACHINES; i++) {
    CHECK(status.lines.data[i].is_working && !status.lines.data[i].job.is_some);
    CHECK(status.silos.data[i].is_working && !status.silos.data[i].product.is_some);
    CHECK(status.packers.data[i].is_working && status.packers.data[i].speed == 2000);
  }

  silorouter_drop_Status(&status);
  silorouter_drop_U8List(&save);
  silorouter_drop_Orders(&orders);
  silorouter_drop_Plant(&grown.ok);
}

// Every line makes one of `shapes` as fast as it's allowed to, and the packers never empty a silo.
static void test_a_jammed_plant(int count, int shapes, int64_t period, int64_t drying_time,
                                int64_t rate, int plans) {
  silorouter_PlantOrBadSetup made = make(count, MOST_GRAMS, period, drying_time);
  CHECK(made.kind == silorouter_PlantOrBadSetup_ok);
  for (int line = 0; line < count; line++) {
    silorouter_Job job = {.line = line, .product = {.shape = line % shapes}, .rate = rate};
    CHECK(send(&made.ok, 0, (silorouter_Report){.kind = silorouter_Report_job, .job = job}) == ACCEPTED);
  }

  int64_t total = 0;
  for (int64_t now = 0; now < plans * period; now += period) {
    silorouter_Orders orders = plan(&made.ok, now);
    CHECK(orders.grams_at_risk == 0);
    for (int line = 0; line < count; line++) {
      int64_t grams = orders.presses.data[line].rate * period / 3600;
      if (grams > MOST_GRAMS) grams = MOST_GRAMS;  // The most that one report can carry.
      CHECK(send(&made.ok, now + period, pressed(line, line % shapes, grams)) == ACCEPTED);
      total += grams;
    }
    silorouter_drop_Orders(&orders);
  }

  restart(&made.ok, setup_of(count, MOST_GRAMS, period, drying_time));
  silorouter_Books books = silorouter_Plant_books(&made.ok);
  CHECK(books.stored > 0 && books.packed == 0 && books.scrapped == 0);
  CHECK(books.drying + books.moisture_lost + books.stored == total);
  silorouter_drop_Plant(&made.ok);
}

// Every silo is filled, dumped from under its packer and repaired, and then reads full again.
static void test_the_largest_dump(void) {
  silorouter_Plant plant = make(MOST_MACHINES, MOST_GRAMS, 60, 3600).ok;
  for (int line = 0; line < MOST_MACHINES; line++) {
    CHECK(send(&plant, 0, pressed(line, line, MOST_GRAMS)) == ACCEPTED);
  }

  silorouter_Orders routed = plan(&plant, 0), landed = plan(&plant, 3600);
  for (int silo = 0; silo < MOST_MACHINES; silo++) {
    CHECK(landed.packers.data[silo].kind == silorouter_PackerOrder_pack);
    silorouter_Machine machine = {.kind = silorouter_Machine_silo, .silo = silo};
    silorouter_Report reports[] = {
        {.kind = silorouter_Report_broke_down, .broke_down = machine},
        {.kind = silorouter_Report_level, .level = {.silo = silo, .grams = 0}},
        {.kind = silorouter_Report_repaired, .repaired = machine},
        {.kind = silorouter_Report_level, .level = {.silo = silo, .grams = MOST_GRAMS}},
    };
    for (int i = 0; i < 4; i++) CHECK(send(&plant, 3600, reports[i]) == ACCEPTED);
  }

  silorouter_Books books = silorouter_Plant_books(&plant);
  CHECK(books.stored == 0 && books.packed == 0);
  CHECK(books.scrapped == (int64_t)MOST_MACHINES * MOST_GRAMS / 5 * 4);
  silorouter_drop_Orders(&routed);
  silorouter_drop_Orders(&landed);
  silorouter_drop_Plant(&plant);
}

// Each silo is full of its own shape, and half of them have a packer. Then every shape has pasta at
// risk, and that of the shapes with no packer is due first.
static void test_the_largest_rescue(void) {
  enum { HALF = MOST_MACHINES / 2 };
  silorouter_Plant plant = make(MOST_MACHINES, 800, 60, 3600).ok;
  for (int i = 0; i < MOST_MACHINES; i++) {
    CHECK(send(&plant, 0, pressed(i, i, 1000)) == ACCEPTED);
    silorouter_Speed speed = {.packer = i, .rate = i < HALF ? 800 : 0};
    CHECK(send(&plant, 0, (silorouter_Report){.kind = silorouter_Report_speed, .speed = speed}) == ACCEPTED);
  }

  silorouter_Orders routed = plan(&plant, 0), landed = plan(&plant, 3600);
  for (int i = 0; i < HALF; i++) CHECK(landed.packers.data[i].pack.product.shape < HALF);
  for (int i = 0; i < MOST_MACHINES; i++) {
    int shape = MOST_MACHINES - 1 - i;
    CHECK(send(&plant, 3600 + i, pressed(i, shape, 1000)) == ACCEPTED);
  }

  silorouter_Orders rescued = plan(&plant, 3600 + MOST_MACHINES);
  CHECK(rescued.grams_at_risk == 800 * MOST_MACHINES);
  for (int i = 0; i < HALF; i++) {
    silorouter_PackerOrder order = rescued.packers.data[i];
    CHECK(order.kind == silorouter_PackerOrder_pack && order.pack.product.shape >= HALF);
  }

  silorouter_drop_Orders(&routed);
  silorouter_drop_Orders(&landed);
  silorouter_drop_Orders(&rescued);
  silorouter_drop_Plant(&plant);
}

static void set_speeds(silorouter_Plant *plant, int64_t now, int first_packer, int64_t rate) {
  for (int packer = first_packer; packer < MOST_MACHINES; packer++) {
    silorouter_Speed speed = {.packer = packer, .rate = rate};
    CHECK(send(plant, now, (silorouter_Report){.kind = silorouter_Report_speed, .speed = speed}) == ACCEPTED);
  }
}

static silorouter_Report level(int64_t silo, int64_t grams) {
  return (silorouter_Report){.kind = silorouter_Report_level, .level = {.silo = silo, .grams = grams}};
}

// Every silo is full of one shape, and half of them have a packer. Those are nearly emptied and are
// to be refilled, so all the packers move at once.
static void test_every_packer_takes_another_silo(void) {
  enum { HALF = MOST_MACHINES / 2 };
  silorouter_Plant plant = make(MOST_MACHINES, 800, 60, 3600).ok;
  set_speeds(&plant, 0, HALF, 0);
  CHECK(send(&plant, 0, pressed(0, 0, 1000 * MOST_MACHINES)) == ACCEPTED);
  silorouter_Orders routed = plan(&plant, 0), landed = plan(&plant, 3600);
  for (int silo = 0; silo < HALF; silo++) CHECK(send(&plant, 7200, level(silo, 4)) == ACCEPTED);
  CHECK(send(&plant, 7200, pressed(0, 0, 995 * HALF)) == ACCEPTED);

  silorouter_Orders moved = plan(&plant, 7200);
  for (int i = 0; i < HALF; i++) {
    silorouter_PackerOrder order = moved.packers.data[i];
    CHECK(order.kind == silorouter_PackerOrder_pack && order.pack.silo >= HALF);
  }

  silorouter_drop_Orders(&routed);
  silorouter_drop_Orders(&landed);
  silorouter_drop_Orders(&moved);
  silorouter_drop_Plant(&plant);
}

// Half the packers have had egg, and each is to be cleaned for its own shape's pasta at risk. Then
// the other half are unjammed.
static void test_the_largest_relief(void) {
  enum { HALF = MOST_MACHINES / 2 };
  silorouter_Recipe recipes[] = {{.moisture_per_kilo = 200}, {.has_egg = true, .moisture_per_kilo = 200}};
  silorouter_Setup setup = setup_of(MOST_MACHINES, 800, 60, 3600);
  setup.recipes.data = recipes;
  setup.recipes.size = 2;
  silorouter_Plant plant = silorouter_Plant_new(&setup).ok;
  set_speeds(&plant, 0, HALF, 0);

  silorouter_Report egg = pressed(HALF, 0, 1000 * HALF);
  egg.pressed.product.recipe = 1;
  CHECK(send(&plant, 0, egg) == ACCEPTED);
  for (int i = 0; i < HALF; i++) CHECK(send(&plant, 1, pressed(i, i, 1000)) == ACCEPTED);
  silorouter_Orders routed = plan(&plant, 1), landed = plan(&plant, 3600);
  for (int i = 0; i < HALF; i++) {
    silorouter_Machine silo = {.kind = silorouter_Machine_silo, .silo = i};
    silorouter_Report breakdown = {.kind = silorouter_Report_broke_down, .broke_down = silo};
    CHECK(send(&plant, 3601, breakdown) == ACCEPTED && send(&plant, 3601, pressed(i, i, 1000)) == ACCEPTED);
  }

  silorouter_Orders waiting = plan(&plant, 3601);
  set_speeds(&plant, 3602, HALF, 800);
  silorouter_Orders relieved = plan(&plant, 3602);
  for (int i = 0; i < HALF; i++) {
    CHECK(waiting.packers.data[i].kind == silorouter_PackerOrder_clean);
    CHECK(relieved.packers.data[i].kind == silorouter_PackerOrder_idle);
    CHECK(relieved.packers.data[HALF + i].kind == silorouter_PackerOrder_pack);
  }

  silorouter_drop_Orders(&routed);
  silorouter_drop_Orders(&landed);
  silorouter_drop_Orders(&waiting);
  silorouter_drop_Orders(&relieved);
  silorouter_drop_Plant(&plant);
}

// Each of 400 packers has a shape of its own. Shape 0 is far too fast for one, and has filled every
// other silo. The rest have caught up, so they all go to help at once.
static void test_the_most_helpers(void) {
  enum { SHAPES = 400, SPEED = 8000, FULL_SILO = 10000 };
  silorouter_Setup setup = setup_of(MOST_MACHINES, SPEED, 60, 3600);
  setup.packer_speeds.size = SHAPES;
  silorouter_Plant plant = silorouter_Plant_new(&setup).ok;
  for (int i = 0; i < SHAPES; i++) CHECK(send(&plant, 0, pressed(i, i, 10)) == ACCEPTED);
  silorouter_Orders routed = plan(&plant, 0);

  CHECK(send(&plant, 60, pressed(0, 0, (MOST_MACHINES - SHAPES) * FULL_SILO)) == ACCEPTED);
  silorouter_Orders filled = plan(&plant, 60), started = plan(&plant, 3600);
  for (int i = 0; i < SHAPES; i++) {
    silorouter_Job job = {.line = i, .product = {.shape = i}, .rate = i ? 1 : SHAPES * FULL_SILO - 1000};
    CHECK(send(&plant, 7200, (silorouter_Report){.kind = silorouter_Report_job, .job = job}) == ACCEPTED);
  }

  silorouter_Orders helping = plan(&plant, 7200);
  for (int i = 0; i < SHAPES; i++) {
    silorouter_PackerOrder before = started.packers.data[i], after = helping.packers.data[i];
    CHECK(before.kind == silorouter_PackerOrder_pack && before.pack.product.shape == i);
    CHECK(after.kind == silorouter_PackerOrder_pack && after.pack.product.shape == 0);
  }

  silorouter_drop_Orders(&routed);
  silorouter_drop_Orders(&filled);
  silorouter_drop_Orders(&started);
  silorouter_drop_Orders(&helping);
  silorouter_drop_Plant(&plant);
}

// Every line presses at the longest time, and then at a short one of its own.
static void test_every_line_changes_its_time(void) {
  silorouter_Plant plant = make(MOST_MACHINES, MOST_GRAMS, 60, 3600).ok;
  for (int line = 0; line < MOST_MACHINES; line++) {
    silorouter_Report reports[] = {drying_time(line, MOST_SECONDS), pressed(line, line, 1000),
                                   drying_time(line, 61 + line), pressed(line, line, 500)};
    for (int i = 0; i < 4; i++) CHECK(send(&plant, 0, reports[i]) == ACCEPTED);
  }

  silorouter_Orders orders = plan(&plant, 1);
  CHECK(orders.arrivals.size == 1 && orders.arrivals.data[0].due == 61);
  restart(&plant, setup_of(MOST_MACHINES, MOST_GRAMS, 60, 3600));

  silorouter_Status status = silorouter_Plant_status(&plant);
  for (int line = 0; line < MOST_MACHINES; line++) {
    CHECK(status.lines.data[line].drying_time == 61 + line);
    silorouter_ArrivalList lots = silorouter_Plant_dryer_contents(&plant, line).ok;
    CHECK(lots.size == 2 && lots.data[0].due == 61 + line && lots.data[1].due == MOST_SECONDS);
    silorouter_drop_ArrivalList(&lots);
  }

  silorouter_drop_Status(&status);
  silorouter_drop_Orders(&orders);
  silorouter_drop_Plant(&plant);
}

int main(void) {
  test_bad_numbers_are_refused();
  test_a_dryer_lists_its_pasta();
  test_a_restore_is_refused_with_its_reason();
  test_a_plant_grows_to_the_most_machines();
  test_the_largest_dump();
  test_the_largest_rescue();
  test_every_packer_takes_another_silo();
  test_the_largest_relief();
  test_the_most_helpers();
  test_every_line_changes_its_time();

  // The most machines, with the largest numbers and then with the most products.
  test_a_jammed_plant(MOST_MACHINES, 1, MOST_SECONDS - 1, MOST_SECONDS, MOST_GRAMS, 4);
  test_a_jammed_plant(MOST_MACHINES, MOST_MACHINES, 60, 120, MOST_GRAMS, 6);

  // Ten lines that report every ten seconds and dry for ten hours, which is 36,000 lots.
  test_a_jammed_plant(10, 10, 10, 36000, 2000000, 4000);
  puts("ok");
}
