// A small supervisor, with a simulated plant in place of the sensors and conveyors. It runs for a
// day and a half, in which one line goes from egg pasta to plain, and both packers jam. It
// restarts during the jam, which changes nothing that it prints.
#include <inttypes.h>
#include <stdio.h>
#include <stdlib.h>

#include "silorouter.h"

enum { LINES = 2, SILOS = 6, PACKERS = 2 };
enum { KG = 1000, MINUTE = 60, HOUR = 3600 };
enum { PLAIN, EGG };
enum { PENNE, FUSILLI, FARFALLE };

static const char *const shape_names[] = {"penne", "fusilli", "farfalle"};
static const char *const pace_names[] = {
    [silorouter_Pace_full_speed] = "full speed",
    [silorouter_Pace_slowed] = "slowed",
    [silorouter_Pace_no_room] = "stopped for lack of room",
    [silorouter_Pace_idle] = "idle",
    [silorouter_Pace_emptying] = "waiting for egg pasta to leave the dryer",
    [silorouter_Pace_clean] = "clean the line",
};

static silorouter_Plant plant;
static int64_t now;

// The simulated plant.
static silorouter_Product jobs[LINES];
static int64_t levels[SILOS];
static int64_t speeds[PACKERS] = {1200 * KG, 1200 * KG};

static void stamp(void) { printf("%02d:%02d  ", (int)(now / HOUR), (int)(now % HOUR / MINUTE)); }

static void report(silorouter_Report event) {
  silorouter_NothingOrRefusal result = silorouter_Plant_report(&plant, now, &event);
  if (result.kind == silorouter_NothingOrRefusal_ok) return;
  fprintf(stderr, "a report of kind %d was refused, for reason %d\n", event.kind, result.failed);
  exit(1);
}

static void report_cleaned(silorouter_Machine machine) {
  report((silorouter_Report){.kind = silorouter_Report_cleaned, .cleaned = machine});
}

static void start_job(int line, int shape, int recipe, int64_t rate) {
  jobs[line] = (silorouter_Product){.shape = shape, .recipe = recipe};
  report((silorouter_Report){.kind = silorouter_Report_job,
                             .job = {.line = line, .product = jobs[line], .rate = rate}});
  stamp();
  printf("* line %d is to make %s%s\n", line, recipe == EGG ? "egg " : "", shape_names[shape]);
}

static void set_packer_speeds(int64_t rate, const char *news) {
  for (int packer = 0; packer < PACKERS; packer++) {
    speeds[packer] = rate;
    report((silorouter_Report){.kind = silorouter_Report_speed,
                               .speed = {.packer = packer, .rate = rate}});
  }
  stamp();
  printf("* %s\n", news);
}

// A real supervisor would store the save, and read it back in its next run.
static void restart(const silorouter_Setup *setup) {
  silorouter_U8List save = silorouter_Plant_save(&plant);
  silorouter_drop_Plant(&plant);

  silorouter_PlantOrBadRestore restored =
      silorouter_Plant_restore((silorouter_Bytes){save.data, save.size}, setup);
  silorouter_drop_U8List(&save);
  if (restored.kind != silorouter_PlantOrBadRestore_ok) {
    fprintf(stderr, "the restore was refused, for reason %d\n", restored.failed.kind);
    exit(1);
  }

  plant = restored.ok;
}

// Prints each press's pace when it changes, and each packer's changeovers.
static void show(const silorouter_Orders *orders) {
  static silorouter_Pace paces[LINES] = {silorouter_Pace_idle, silorouter_Pace_idle};
  static int64_t shapes[PACKERS] = {-1, -1};

  for (int line = 0; line < LINES; line++) {
    silorouter_PressOrder order = orders->presses.data[line];
    if (order.pace == paces[line]) continue;
    paces[line] = order.pace;
    stamp();
    printf("press %d: %s (%" PRId64 " kg in the silos)\n", line, pace_names[order.pace],
           silorouter_Plant_books(&plant).stored / KG);
  }

  for (int packer = 0; packer < PACKERS; packer++) {
    silorouter_PackerOrder order = orders->packers.data[packer];
    if (order.kind != silorouter_PackerOrder_pack) continue;
    if (order.pack.product.shape == shapes[packer]) continue;
    shapes[packer] = order.pack.product.shape;
    stamp();
    printf("packer %d: change over to %s\n", packer, shape_names[shapes[packer]]);
  }
}

// Does as it's told for a minute, and then reports what happened. Cleaning takes no longer here.
static void follow(const silorouter_Orders *orders) {
  now += MINUTE;

  for (int packer = 0; packer < PACKERS; packer++) {
    silorouter_PackerOrder order = orders->packers.data[packer];
    if (order.kind == silorouter_PackerOrder_pack) {
      int64_t *level = &levels[order.pack.silo], most = speeds[packer] * MINUTE / HOUR;
      *level -= *level < most ? *level : most;
    } else if (order.kind == silorouter_PackerOrder_clean) {
      report_cleaned((silorouter_Machine){.kind = silorouter_Machine_packer, .packer = packer});
      stamp();
      printf("packer %d: cleaned\n", packer);
    }
  }

  for (size_t i = 0; i < orders->arrivals.size; i++) {
    silorouter_Arrival arrival = orders->arrivals.data[i];
    if (arrival.destination.kind == silorouter_Destination_silo)
      levels[arrival.destination.silo] += arrival.grams;
  }

  for (int line = 0; line < LINES; line++) {
    silorouter_PressOrder order = orders->presses.data[line];
    if (order.pace == silorouter_Pace_clean)
      report_cleaned((silorouter_Machine){.kind = silorouter_Machine_line, .line = line});

    int64_t grams = order.rate * MINUTE / HOUR;
    report((silorouter_Report){.kind = silorouter_Report_pressed,
                               .pressed = {.line = line, .product = jobs[line], .grams = grams}});
  }

  for (int silo = 0; silo < SILOS; silo++) {
    report((silorouter_Report){.kind = silorouter_Report_level,
                               .level = {.silo = silo, .grams = levels[silo]}});
    if (orders->silos.data[silo] == silorouter_SiloOrder_clean) {
      report_cleaned((silorouter_Machine){.kind = silorouter_Machine_silo, .silo = silo});
      stamp();
      printf("silo %d: cleaned\n", silo);
    }
  }
}

int main(void) {
  silorouter_Recipe recipes[] = {
      [PLAIN] = {.has_egg = false, .moisture_per_kilo = 200},
      [EGG] = {.has_egg = true, .moisture_per_kilo = 220},
  };
  silorouter_LineSetup lines[LINES] = {
      {.drying_time = 4 * HOUR, .slowest_rate = 400 * KG},
      {.drying_time = 3 * HOUR, .slowest_rate = 300 * KG},
  };
  int64_t capacities[SILOS] = {3000 * KG, 3000 * KG, 3000 * KG, 3000 * KG, 3000 * KG, 3000 * KG};
  silorouter_Setup setup = {
      .recipes = {recipes, 2, 0},
      .lines = {lines, LINES, 0},
      .silo_capacities = {capacities, SILOS, 0},
      .packer_speeds = {speeds, PACKERS, 0},
      .period = MINUTE,
      .warning_time = 2 * HOUR,
      .shortest_run = 2 * HOUR,
      .sensor_error = 20 * KG,
  };

  silorouter_PlantOrBadSetup made = silorouter_Plant_new(&setup);
  if (made.kind != silorouter_PlantOrBadSetup_ok) return 1;
  plant = made.ok;

  start_job(0, PENNE, PLAIN, 1200 * KG);
  start_job(1, FARFALLE, EGG, 900 * KG);
  while (now < 36 * HOUR) {
    if (now == 6 * HOUR) start_job(1, FUSILLI, PLAIN, 900 * KG);
    if (now == 15 * HOUR) set_packer_speeds(0, "both packers jam");
    if (now == 20 * HOUR) restart(&setup);
    if (now == 27 * HOUR) set_packer_speeds(1200 * KG, "the jam is cleared");

    silorouter_OrdersOrRefusal orders = silorouter_Plant_plan(&plant, now);
    if (orders.kind != silorouter_OrdersOrRefusal_ok) return 1;
    show(&orders.ok);
    follow(&orders.ok);
    silorouter_drop_Orders(&orders.ok);
  }

  silorouter_Books books = silorouter_Plant_books(&plant);
  printf("\n%.3f kg pressed = %.3f drying + %.3f moisture lost + %.3f stored + %.3f packed"
         " + %.3f scrapped\n",
         (double)silorouter_Plant_total_pressed(&plant) / KG, (double)books.drying / KG,
         (double)books.moisture_lost / KG, (double)books.stored / KG, (double)books.packed / KG,
         (double)books.scrapped / KG);
  silorouter_drop_Plant(&plant);
  return 0;
}
