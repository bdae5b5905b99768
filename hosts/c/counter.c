// A small counter program. In place of a sensor, keys and a printer, it reads a script from
// standard input, and shows what the library answers to each line. session.txt is such a script.
// Its one argument is the first package, which is 1 if it's left out.
#include "deli.h"
#include <inttypes.h>
#include <stdio.h>
#include <stdlib.h>
#include <string.h>

#define COUNT(array) (sizeof(array) / sizeof *(array))

// A product's code is its position here.
static const struct { const char *name; uint32_t cents_per_kg; bool is_sliced; } products[] = {
  {"ham", 1890, true},
  {"cheddar", 1450, true},
  {"olives", 1200, false},
};

static const struct { const char *name; uint8_t kind; } plain_keys[] = {
  {"container", deli_Key_container},
  {"print", deli_Key_print},
  {"void", deli_Key_void_label},
  {"same", deli_Key_same_package},
  {"cancel", deli_Key_cancel},
};

static const char *const refusals[] = {
  [deli_Refusal_not_settled] = "wait for the weight to settle",
  [deli_Refusal_no_product] = "choose a product first",
  [deli_Refusal_impossible_weight] = "it can't weigh that",
  [deli_Refusal_no_label] = "there's no label",
  [deli_Refusal_no_package] = "no kept package could be this one",
  [deli_Refusal_sale_under_way] = "cancel this sale first",
  [deli_Refusal_not_old_weight] = "check the number and confirm it",
};

static deli_Counter counter;
static uint64_t now_ms;
static deli_Reply reply;  // The latest one.
static int64_t last_reading;
static deli_LabelId last_label;

static void print_item(const deli_Item *item) {
  printf(" %s %" PRId64 " g,", products[item->product.code].name, item->grams);
}

static void print_label(const deli_Label *label) {
  printf("  LABEL #%" PRId64 ", barcode %" PRId64 ".%" PRId64 ":", label->number, label->id.package,
         label->id.revision);
  for (size_t i = 0; i < label->lines.size; i++) print_item(&label->lines.data[i].item);
  printf(" net %" PRId64 " g, tare %" PRId64 " g, $%" PRId64 ".%02" PRId64 "\n", label->net,
         label->tare, label->total_cents / 100, label->total_cents % 100);
}

static void show_owed(const deli_Owed *owed) {
  printf("  Owed: #%" PRId64 ",", owed->number);
  for (size_t i = 0; i < owed->items.size; i++) print_item(&owed->items.data[i]);
  printf(" weighing %" PRId64 " g\n", owed->old_weight);
}

static void show_refusal(deli_Refusal refusal) {
  printf("  Refused: %s", refusals[refusal.kind]);
  if (refusal.kind == deli_Refusal_not_old_weight)
    printf(", since that package weighed %" PRId64 " g", refusal.not_old_weight);
  putchar('\n');
}

// Every event goes through here, since any of them can bring orders.
static void forward(deli_Event event) {
  deli_drop_Reply(&reply);
  reply = deli_Counter_handle(&counter, now_ms, &event);

  if (reply.orders.void_label.is_some) {
    deli_LabelId id = reply.orders.void_label.value;
    printf("  VOID barcode %" PRId64 ".%" PRId64 "\n", id.package, id.revision);
  }
  if (reply.orders.print_label.is_some) {
    print_label(&reply.orders.print_label.value);
    last_label = reply.orders.print_label.value.id;
  }
  if (reply.refusal.is_some) show_refusal(reply.refusal.value);
}

static void press(deli_Key key) { forward((deli_Event){.kind = deli_Event_key, .key = key}); }

static void recall(int64_t number, bool is_confirmed) {
  deli_Recall wanted = {.number = number, .is_confirmed = is_confirmed};
  press((deli_Key){.kind = deli_Key_recall, .recall = wanted});
}

static void read_sensor(int32_t grams, int times) {
  last_reading = grams;
  for (int i = 0; i < times; i++) {
    now_ms += 100;
    forward((deli_Event){.kind = deli_Event_reading, .reading = grams});
  }
}

static void show_prompt(void) {
  deli_Prompt prompt = reply.prompt;
  printf("  [#%" PRId64 ", %" PRId64 " g] ", reply.number, reply.net);
  switch (prompt.kind) {
  case deli_Prompt_check_sensor: puts("Check the sensor"); break;
  case deli_Prompt_wait: puts("Wait"); break;
  case deli_Prompt_overloaded: puts("Too heavy"); break;
  case deli_Prompt_below_zero: puts("Check the pan"); break;
  case deli_Prompt_place_container: puts("Place a container"); break;
  case deli_Prompt_put_package_back: puts("Put the package back for its label"); break;
  case deli_Prompt_choose_product: puts("Choose a product"); break;
  case deli_Prompt_same_package_or_product: puts("Same package? Or choose a product"); break;
  case deli_Prompt_adding_containers: puts("Add containers, then choose a product or print"); break;
  case deli_Prompt_too_much_removed:
    if (last_reading > reply.tare + reply.net)
      printf("Choose what %" PRId64 " g was removed from\n", prompt.too_much_removed);
    else
      printf("Put back %" PRId64 " g, or choose what was removed\n", prompt.too_much_removed);
    break;
  case deli_Prompt_add_product: puts("Add the product"); break;
  case deli_Prompt_add_grams: printf("Add %" PRId64 " g\n", prompt.add_grams); break;
  case deli_Prompt_add_slices: printf("Add %" PRId64 " slices\n", prompt.add_slices); break;
  case deli_Prompt_one_more_slice: puts("One more slice"); break;
  case deli_Prompt_press_print: puts("Press print"); break;
  case deli_Prompt_load_paper: puts("Load paper"); break;
  case deli_Prompt_printing: puts("Printing"); break;
  case deli_Prompt_take_package: puts("Take the package"); break;
  case deli_Prompt_recall_or_product:
    if (prompt.recall_or_product.is_some)
      printf("Recall #%" PRId64 "? Or choose a product\n", prompt.recall_or_product.value);
    else
      puts("Recall the number on the tub? Or choose a product");
    break;
  }
}

static bool run_with_number(const char *word, int32_t number) {
  if (!strcmp(word, "hold")) read_sensor(number, 10);
  else if (!strcmp(word, "bump")) read_sensor(number, 1);
  else if (!strcmp(word, "target")) press((deli_Key){.kind = deli_Key_target, .target = number});
  else if (!strcmp(word, "tare"))
    press((deli_Key){.kind = deli_Key_container_weighs, .container_weighs = number});
  else if (!strcmp(word, "recall")) recall(number, false);
  else if (!strcmp(word, "confirm")) recall(number, true);
  else if (!strcmp(word, "void"))
    press((deli_Key){.kind = deli_Key_void_package, .void_package = number});
  else return false;
  return true;
}

static bool run_word(const char *word) {
  for (size_t i = 0; i < COUNT(products); i++) {
    if (strcmp(word, products[i].name)) continue;
    deli_Product product = {
      .code = i, .cents_per_kg = products[i].cents_per_kg, .is_sliced = products[i].is_sliced};
    press((deli_Key){.kind = deli_Key_product, .product = product});
    return true;
  }
  for (size_t i = 0; i < COUNT(plain_keys); i++) {
    if (strcmp(word, plain_keys[i].name)) continue;
    press((deli_Key){.kind = plain_keys[i].kind});
    return true;
  }

  if (!strcmp(word, "printed"))
    forward((deli_Event){.kind = deli_Event_printed, .printed = last_label});
  else if (!strcmp(word, "paper-out")) forward((deli_Event){.kind = deli_Event_paper_out});
  else if (!strcmp(word, "paper-loaded")) forward((deli_Event){.kind = deli_Event_paper_loaded});
  else return false;
  return true;
}

// A line is a word, and perhaps a number of up to nine digits.
static bool run(const char *line) {
  char word[16], extra;
  int32_t number;
  if (sscanf(line, "%15s %9" SCNd32 " %c", word, &number, &extra) == 2)
    return run_with_number(word, number);
  return sscanf(line, "%15s %c", word, &extra) == 1 && run_word(word);
}

static bool parse_first_package(const char *text, uint32_t *first_package) {
  char *end;
  long long value = strtoll(text, &end, 10);
  if (end == text || *end || value < 0 || value > UINT32_MAX) return false;
  *first_package = (uint32_t)value;
  return true;
}

int main(int argc, char **argv) {
  uint32_t first_package = 1;
  if (argc > 2 || (argc == 2 && !parse_first_package(argv[1], &first_package))) {
    fputs("usage: counter [FIRST_PACKAGE] < SCRIPT\n", stderr);
    return 2;
  }

  deli_Settings settings = deli_default_settings();
  deli_CounterOrNone made = deli_Counter_new(&settings, first_package);
  if (!made.is_some) {
    fputs("counter: bad settings\n", stderr);
    return 1;
  }
  counter = made.value;
  reply = deli_Counter_handle(&counter, now_ms, &(deli_Event){.kind = deli_Event_tick});

  int status = 0;
  char *line = NULL;
  size_t capacity = 0;
  while (status == 0 && getline(&line, &capacity, stdin) >= 0) {
    line[strcspn(line, "\r\n")] = 0;
    puts(line);
    if (line[0] == 0 || line[0] == '#') continue;

    if (run(line)) {
      show_prompt();
      for (size_t i = 0; i < reply.owed.size; i++) show_owed(&reply.owed.data[i]);
    } else {
      fprintf(stderr, "counter: can't understand \"%s\"\n", line);
      status = 2;
    }
  }

  free(line);
  deli_drop_Reply(&reply);
  deli_drop_Counter(&counter);
  return status;
}
