// A small back-office program, which prints the closing sheet for one evening at a shop of 3 tills.
#include <inttypes.h>
#include <stdio.h>
#include <stdlib.h>
#include "cashup.h"

// The counts are in the order of cashup_Denomination, from 10c up to R200.
#define CASH(...) {.pieces = {{__VA_ARGS__}}}

// What each till gave as change on each of the last two days.
//                                       10c 20c 50c  R1  R2  R5 R10 R20 R50 R100 R200
static const cashup_Cash front[] = {CASH( 40, 60, 35, 50, 70, 60, 30, 30, 12,   6,   0),
                                    CASH( 35, 55, 40, 45, 80, 50, 28, 34, 10,   8,   0)};
static const cashup_Cash side[]  = {CASH( 30, 40, 25, 30, 50, 40, 20, 22,  8,   4,   0),
                                    CASH( 25, 45, 20, 35, 45, 36, 18, 20,  9,   5,   0)};
static const cashup_Cash kiosk[] = {CASH( 10, 15, 10, 20, 25, 20, 10,  8,  3,   1,   0),
                                    CASH( 12, 10, 12, 15, 30, 18,  9, 10,  2,   2,   0)};

static const cashup_Till tills[] = {
  {.counted = CASH(52, 18, 44,  9, 12,  6, 14, 40, 21, 64, 48), .recent_days = {front, 2}},
  {.counted = CASH(31, 50, 30, 40,  8, 10, 25, 27, 15, 41, 30), .recent_days = {side, 2}},
  {.counted = CASH(20, 16, 15, 22, 41, 38, 36, 12,  5, 12,  7), .recent_days = {kiosk, 2}},
};

// Last night's order for coins was due on its day 3, which is tonight's day 2.
static const cashup_Delivery deliveries[] = {
  {.cash = CASH(0, 0, 0, 100, 300, 200, 0, 0, 0, 0, 0), .due_day = 2},
};

// Coins take three days to come. The notes have no wait, since customers bring them in.
static const cashup_Shop shop = {
  .tills = {tills, sizeof tills / sizeof tills[0]},
  .safe      = CASH(430, 200,  90, 150, 120, 36,  80,  70,  24,  15,   0),
  .bag_sizes = CASH(100, 100, 100, 100,  50, 20, 100, 100, 100, 100, 100),
  .waits     = {{     3,   3,   3,   3,   3,  3,   0,   0,   0,   0,   0}},
  .deliveries = {deliveries, sizeof deliveries / sizeof deliveries[0]},
  .deposit_limit = 25000 * 100,  // The carrier insures R25,000.
};

static void print_label(cashup_Denomination denomination, int width) {
  cashup_Str label = cashup_label(denomination);
  printf("%*.*s", width, (int)label.size, label.data);
}

static void print_place(cashup_Place place) {
  if (place.kind == cashup_Place_till) printf("till %" PRId64, place.till + 1);
  else fputs(place.kind == cashup_Place_safe ? "safe" : "deposit", stdout);
}

static bool is_same_place(cashup_Place a, cashup_Place b) {
  return a.kind == b.kind && (a.kind != cashup_Place_till || a.till == b.till);
}

// Prints a line for each trip from one place to another.
static void print_moves(cashup_MoveList moves) {
  for (size_t i = 0; i < moves.size; i++) {
    const cashup_Move *move = &moves.data[i];
    if (i > 0 && is_same_place(move[-1].from, move->from) && is_same_place(move[-1].to, move->to)) {
      fputs(", ", stdout);
    } else {
      fputs("\n  ", stdout);
      print_place(move->from);
      fputs(" to ", stdout);
      print_place(move->to);
      fputs(": ", stdout);
    }
    printf("%" PRId64 " x ", move->count);
    print_label(move->denomination, 0);
  }
  putchar('\n');
}

// Marks each count that's below its minimum, if there is one.
static void print_row(const char *title, const cashup_Cash *cash, const cashup_Cash *minimum) {
  printf("%-8s", title);
  for (int d = 0; d < cashup_denomination_count; d++) {
    bool is_short = minimum && cash->pieces.data[d] < minimum->pieces.data[d];
    printf("%5" PRId64 "%c", cash->pieces.data[d], is_short ? '*' : ' ');
  }

  cashup_IntOrNone cents = cashup_value_in_cents(cash);
  if (cents.is_some) printf("%7" PRId64 ".%02" PRId64 "\n", cents.value / 100, cents.value % 100);
  else puts(" too large");
}

// Prints a day for each denomination, or a dash for a zero.
static void print_days(const char *title, const int64_t *days) {
  printf("%-8s", title);
  for (int d = 0; d < cashup_denomination_count; d++) {
    if (d > 0) putchar(' ');
    if (days[d] == 0) printf("%5s", "-");
    else printf("%5" PRId64, days[d]);
  }
  putchar('\n');
}

static void print_amounts(const cashup_Plan *plan) {
  printf("%8s", "");
  for (int d = 0; d < cashup_denomination_count; d++) {
    print_label(d, 5);
    putchar(' ');
  }
  printf("%10s\n", "rand");

  for (size_t i = 0; i < plan->floats.size; i++) {
    char title[32];
    snprintf(title, sizeof title, "till %zu", i + 1);
    print_row(title, &plan->floats.data[i].cash, &plan->floats.data[i].minimum);
  }
  print_row("safe", &plan->safe, NULL);
  print_row("deposit", &plan->deposit, NULL);
  puts("* below the till's minimum");
}

// Prints the deposit limit, and what it leaves for another collection.
static void print_limit(const cashup_Plan *plan) {
  print_row("held", &plan->held_back, NULL);
  printf("The deposit limit is R%" PRId64 ".%02" PRId64 ". What it held back is counted in the safe.\n",
         shop.deposit_limit / 100, shop.deposit_limit % 100);
}

// Prints the change that's still to come, and what the shop may lack in the meantime.
static void print_outlook(const cashup_Plan *plan) {
  print_days("wait", shop.waits.data);
  for (size_t i = 0; i < shop.deliveries.size; i++) {
    char title[32];
    snprintf(title, sizeof title, "due %" PRId64, shop.deliveries.data[i].due_day);
    print_row(title, &shop.deliveries.data[i].cash, NULL);
  }
  print_row("order", &plan->order, NULL);
  print_row("gap", &plan->gap, NULL);
  print_days("from day", plan->first_gap_day.data);
  puts("Waits and due days count from tomorrow, day 1. A gap may have to be fetched by hand.");
}

int main(void) {
  cashup_PlanOrProblem made = cashup_plan(&shop);
  if (made.kind == cashup_PlanOrProblem_failed) {
    cashup_Text reason = cashup_describe(&made.failed);
    fprintf(stderr, "No plan: %.*s\n", (int)reason.size, reason.data);
    cashup_drop_Text(&reason);
    return EXIT_FAILURE;
  }

  fputs("Move", stdout);
  print_moves(made.ok.moves);
  putchar('\n');
  print_amounts(&made.ok);
  putchar('\n');
  print_limit(&made.ok);
  putchar('\n');
  print_outlook(&made.ok);
  cashup_drop_Plan(&made.ok);
  return EXIT_SUCCESS;
}
