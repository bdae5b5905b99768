// Sends the built library a long stream of careless and hostile events, and keeps a till of its own
// to check the orders against. Then it fills one package to the largest weight and price,
// and takes it through a loss and a change of every price. Last, it keeps 50 such packages while the
// numbers go round, and has them all owed at once.
#include "deli.h"
#include <stdio.h>
#include <stdlib.h>

#define CHECK(rule) \
  do { \
    if (!(rule)) { \
      fprintf(stderr, "soak.c:%d: after %ld events: %s\n", __LINE__, events, #rule); \
      exit(1); \
    } \
  } while (0)

static deli_Counter counter;
static uint64_t now_ms;
static long events, labels, voids, recalls;

// The valid revision for each serial, or 0. Far fewer serials are used than events.
static int32_t *till;
static deli_LabelId last_label;
static int64_t last_total, shown_number;
static size_t owed_count, owed_items;

// The latest readings, which should all be near the weight on a label.
enum { readings_to_settle = 7 };
static int32_t readings[readings_to_settle];
static long reading_count;

static uint32_t below(uint32_t limit) {
  static uint64_t state = 1;
  state = state * 6364136223846793005u + 1442695040888963407u;
  return (uint32_t)(state >> 33) % limit;
}

static void check_label(const deli_Label *label) {
  int64_t grams = 0, cents = 0;
  for (size_t i = 0; i < label->lines.size; i++) {
    grams += label->lines.data[i].item.grams;
    cents += label->lines.data[i].cents;
  }
  CHECK(grams > 0 && grams == label->net && cents == label->total_cents);

  for (int i = 0; i < readings_to_settle; i++)
    CHECK(llabs(readings[i] - label->tare - label->net) <= 2);
}

static void send(deli_Event event) {
  events++;
  deli_Reply reply = deli_Counter_handle(&counter, now_ms, &event);
  if (reply.orders.void_label.is_some) {
    deli_LabelId id = reply.orders.void_label.value;
    CHECK(till[id.package] == id.revision);
    till[id.package] = 0;
    voids++;
  }
  if (reply.orders.print_label.is_some) {
    const deli_Label *label = &reply.orders.print_label.value;
    check_label(label);
    CHECK(label->number == reply.number && (label->id.package - label->number) % 999 == 0);
    CHECK(till[label->id.package] == 0);
    till[label->id.package] = (int32_t)label->id.revision;
    last_label = label->id;
    last_total = label->total_cents;
    labels++;
  }
  if (event.kind == deli_Event_key && event.key.kind == deli_Key_recall && !reply.refusal.is_some) {
    CHECK(reply.number == event.key.recall.number);
    recalls++;
  }

  shown_number = reply.number;
  CHECK(1 <= shown_number && shown_number <= 999);
  owed_count = reply.owed.size;
  owed_items = 0;
  for (size_t i = 0; i < owed_count; i++) {
    owed_items += reply.owed.data[i].items.size;
    CHECK(reply.owed.data[i].number != shown_number);
  }
  CHECK(owed_count <= 50);
  deli_drop_Reply(&reply);
}

static void press(deli_Key key) { send((deli_Event){.kind = deli_Event_key, .key = key}); }

static void choose(uint64_t code, uint32_t cents_per_kg) {
  deli_Product product = {.code = code, .cents_per_kg = cents_per_kg, .is_sliced = code % 2};
  press((deli_Key){.kind = deli_Key_product, .product = product});
}

static void recall(int64_t number, bool is_confirmed) {
  deli_Recall wanted = {.number = number, .is_confirmed = is_confirmed};
  press((deli_Key){.kind = deli_Key_recall, .recall = wanted});
}

static void read_sensor(int32_t grams) {
  now_ms += 100;
  readings[reading_count++ % readings_to_settle] = grams;
  send((deli_Event){.kind = deli_Event_reading, .reading = grams});
}

static void hold(int32_t grams) {
  for (int i = 0; i < readings_to_settle; i++) read_sensor(grams);
}

static void do_something(int32_t *load) {
  static const int64_t odd[] = {INT64_MIN, -1, 0, 12, 200, 1000001, INT64_MAX};
  int64_t number = odd[below(sizeof odd / sizeof *odd)];
  int64_t recent = below(4) ? shown_number - below(100) : number;

  switch (below(22)) {
  case 0: case 1: case 2: *load += (int32_t)below(60); break;
  case 3: *load -= (int32_t)below(30); break;
  case 4: if (below(3) == 0) *load = 0; break;
  case 5: read_sensor(below(2) ? INT32_MAX : INT32_MIN); break;
  case 6: case 7: choose(below(4), below(9) ? 1999 : UINT32_MAX); break;
  case 8: press((deli_Key){.kind = deli_Key_target, .target = number}); break;
  case 9: press((deli_Key){.kind = deli_Key_container_weighs, .container_weighs = number}); break;
  case 10: press((deli_Key){.kind = below(2) ? deli_Key_container : deli_Key_same_package}); break;
  case 11: press((deli_Key){.kind = below(2) ? deli_Key_void_label : deli_Key_cancel}); break;
  case 12: case 13: case 14: press((deli_Key){.kind = deli_Key_print}); break;
  case 15: case 16: send((deli_Event){.kind = deli_Event_printed, .printed = last_label}); break;
  case 17: send((deli_Event){.kind = below(4) ? deli_Event_paper_loaded : deli_Event_paper_out}); break;
  case 18: now_ms = below(2) ? now_ms + 5000 : UINT64_MAX - below(5000); break;
  case 19: recall(recent, below(2)); break;
  case 20: press((deli_Key){.kind = deli_Key_void_package, .void_package = recent}); break;
  default: send((deli_Event){.kind = deli_Event_tick});
  }

  for (uint32_t left = below(20); left > 0; left--) read_sensor(*load + (int32_t)below(3) - 1);
}

static void start(uint32_t capacity_grams, uint32_t first_package, long max_events) {
  deli_Settings settings = deli_default_settings();
  settings.capacity_grams = capacity_grams;
  deli_CounterOrNone made = deli_Counter_new(&settings, first_package);
  till = calloc((size_t)max_events, sizeof *till);
  CHECK(made.is_some && till);
  counter = made.value;
  now_ms = 0;
}

static void stop(void) {
  deli_drop_Counter(&counter);
  free(till);
}

static void fill_scale(void) {
  hold(1000);
  for (int product = 1; product <= 999; product++) {
    choose((uint64_t)product, UINT32_MAX);
    hold(1000 + product * 1000);
  }
}

static void owe_the_most(void) {
  start(1000000, 1, 10000);
  for (int number = 1; number <= 50; number++) {
    fill_scale();
    hold(0);
  }

  // Loads with no product use up the other numbers. Then all 50 are passed over at once.
  for (int number = 51; number <= 999; number++) {
    CHECK(shown_number == number);
    hold(800);
    hold(0);
  }
  CHECK(shown_number == 51);

  send((deli_Event){.kind = deli_Event_paper_out});
  for (int number = 1; number <= 50; number++) {
    hold(1000000);
    recall(number, false);
    press((deli_Key){.kind = deli_Key_print});
    hold(0);
  }
  CHECK(owed_count == 50 && owed_items == 50 * 999);

  send((deli_Event){.kind = deli_Event_paper_loaded});
  for (int number = 50; number >= 1; number--) {
    hold(1000000);
    recall(number, false);
    CHECK(till[number] == 1 && last_total == 999 * (int64_t)UINT32_MAX);
    send((deli_Event){.kind = deli_Event_printed, .printed = last_label});
    hold(0);
    press((deli_Key){.kind = deli_Key_void_package, .void_package = number});
    CHECK(till[number] == 0 && owed_count == (size_t)number - 1);
  }
  stop();
}

int main(int argc, char **argv) {
  long wanted = argc > 1 ? atol(argv[1]) : 2000000;
  start(15000, 0, wanted + 100);
  for (int32_t load = 0; events < wanted;) do_something(&load);
  CHECK(labels > wanted / 2000 && voids > wanted / 4000 && recalls > wanted / 20000);
  stop();
  printf("%ld events, %ld labels, %ld voids, %ld recalls\n", events, labels, voids, recalls);

  start(1000000, 0, 10000);
  fill_scale();
  press((deli_Key){.kind = deli_Key_print});
  CHECK(last_total == 999 * (int64_t)UINT32_MAX);
  hold(999000);
  CHECK(till[0] == 0);

  // The first product comes out, and the last one fills the scale again while the tub is off it.
  hold(998000);
  hold(0);
  for (int product = 1; product <= 999; product++) choose((uint64_t)product, 1000);
  hold(1000000);
  press((deli_Key){.kind = deli_Key_same_package});
  press((deli_Key){.kind = deli_Key_print});
  CHECK(till[0] == 0);
  choose(1, 2000);
  press((deli_Key){.kind = deli_Key_print});
  send((deli_Event){.kind = deli_Event_printed, .printed = last_label});
  CHECK(till[0] == 2 && last_total == 999000);

  // A bump dies away gradually. Then the second product comes out under the first one's key, and the
  // scale reads a gram heavy.
  send((deli_Event){.kind = deli_Event_printed, .printed = last_label});
  read_sensor(999997);
  hold(999999);
  hold(999999);
  CHECK(till[0] == 2);
  hold(999001);
  choose(2, 1000);
  press((deli_Key){.kind = deli_Key_print});
  CHECK(till[0] == 3 && last_total == 998000);
  stop();

  owe_the_most();
}
