// Tests the built library from C. An argument sets the number of tills in the large shop,
// and of its deliveries.
#include <stdio.h>
#include <stdlib.h>
#include <string.h>
#include "cashup.h"

#define EXPECT(condition) \
  do { \
    if (!(condition)) { \
      fprintf(stderr, "%s:%d: FAILED: %s\n", __FILE__, __LINE__, #condition); \
      exit(EXIT_FAILURE); \
    } \
  } while (0)

enum { DAYS = 7 };

static const cashup_Cash usual_bags = {{{100, 100, 100, 100, 50, 20, 100, 100, 100, 100, 100}}};

static void *zeroed(size_t count, size_t size) {
  void *memory = calloc(count, size);
  EXPECT(memory != NULL);
  return memory;
}

// The sequence is fixed, so that a failure repeats.
static cashup_Cash random_cash(int64_t most) {
  static uint64_t state = 1;
  cashup_Cash cash;
  for (int d = 0; d < cashup_denomination_count; d++) {
    state = state * 6364136223846793005u + 1442695040888963407u;
    cash.pieces.data[d] = (int64_t)(state >> 24) % (most + 1);
  }
  return cash;
}

// The tills come first, and then the safe and the deposit.
static size_t index_of(cashup_Place place, size_t till_count) {
  if (place.kind != cashup_Place_till) return till_count + (place.kind == cashup_Place_deposit);
  EXPECT((size_t)place.till < till_count);
  return (size_t)place.till;
}

static void expect_moves_reach_plan(const cashup_Shop *shop, const cashup_Plan *plan) {
  size_t count = shop->tills.size;
  cashup_Cash *places = zeroed(count + 2, sizeof *places);
  for (size_t i = 0; i < count; i++) places[i] = shop->tills.data[i].counted;
  places[count] = shop->safe;

  for (size_t i = 0; i < plan->moves.size; i++) {
    cashup_Move move = plan->moves.data[i];
    int64_t *source = &places[index_of(move.from, count)].pieces.data[move.denomination];
    EXPECT(0 < move.count && move.count <= *source);
    *source -= move.count;
    places[index_of(move.to, count)].pieces.data[move.denomination] += move.count;
  }

  EXPECT(plan->floats.size == count);
  for (size_t i = 0; i < count; i++) {
    EXPECT(memcmp(&places[i], &plan->floats.data[i].cash, sizeof *places) == 0);
  }
  EXPECT(memcmp(&places[count], &plan->safe, sizeof *places) == 0);
  EXPECT(memcmp(&places[count + 1], &plan->deposit, sizeof *places) == 0);
  free(places);
}

static void expect_fair_and_bagged(const cashup_Shop *shop, const cashup_Plan *plan) {
  for (int d = 0; d < cashup_denomination_count; d++) {
    bool is_any_short = false, has_any_extra = false;
    for (size_t i = 0; i < plan->floats.size; i++) {
      const cashup_Float *till = &plan->floats.data[i];
      is_any_short |= till->cash.pieces.data[d] < till->minimum.pieces.data[d];
      has_any_extra |= till->cash.pieces.data[d] > till->minimum.pieces.data[d];
    }
    EXPECT(!(is_any_short && has_any_extra));

    bool is_coin = d <= cashup_Denomination_r5;
    EXPECT(!is_coin || plan->deposit.pieces.data[d] % shop->bag_sizes.pieces.data[d] == 0);
  }
}

static void expect_minimums(const cashup_Shop *shop, const cashup_Plan *plan) {
  for (size_t i = 0; i < shop->tills.size; i++) {
    const cashup_Till *till = &shop->tills.data[i];
    for (int d = 0; d < cashup_denomination_count; d++) {
      int64_t largest = till->floor.pieces.data[d];
      for (size_t day = 0; day < till->recent_days.size; day++) {
        int64_t used = till->recent_days.data[day].pieces.data[d];
        if (used > largest) largest = used;
      }
      EXPECT(plan->floats.data[i].minimum.pieces.data[d] == largest);
    }
  }
}

// Runs the shop forward through the wait, with every day as busy as it could be.
static void expect_order_and_gap(const cashup_Shop *shop, const cashup_Plan *plan) {
  for (int d = 0; d < cashup_denomination_count; d++) {
    int64_t balance = plan->safe.pieces.data[d], minimums = 0;
    for (size_t i = 0; i < plan->floats.size; i++) {
      balance += plan->floats.data[i].cash.pieces.data[d];
      minimums += plan->floats.data[i].minimum.pieces.data[d];
    }

    int64_t wait = shop->waits.data[d] == 0 ? 1 : shop->waits.data[d], gap = 0, first_gap_day = 0;
    for (int64_t day = 1; day <= wait; day++) {
      balance -= minimums;
      if (balance < 0 && first_gap_day == 0) first_gap_day = day;
      if (-balance > gap) gap = -balance;
      for (size_t i = 0; i < shop->deliveries.size; i++) {
        const cashup_Delivery *delivery = &shop->deliveries.data[i];
        if (delivery->due_day == day) balance += delivery->cash.pieces.data[d];
      }
    }
    EXPECT(plan->gap.pieces.data[d] == gap && plan->first_gap_day.data[d] == first_gap_day);

    int64_t bag = shop->bag_sizes.pieces.data[d], shortfall = balance < minimums ? minimums - balance : 0;
    EXPECT(plan->order.pieces.data[d] == (shortfall + bag - 1) / bag * bag);
  }
}

// Compares the plan with the same shop's plan with no limit.
static void expect_limit_kept(const cashup_Shop *shop, const cashup_Plan *plan) {
  static const int64_t cents[] = {10, 20, 50, 100, 200, 500, 1000, 2000, 5000, 10000, 20000};
  if (shop->deposit_limit == 0) {
    EXPECT(memcmp(&plan->held_back, &(cashup_Cash){0}, sizeof plan->held_back) == 0);
    return;
  }

  cashup_Shop unlimited = *shop;
  unlimited.deposit_limit = 0;
  cashup_PlanOrProblem whole = cashup_plan(&unlimited);
  EXPECT(whole.kind == cashup_PlanOrProblem_ok);

  int64_t room = shop->deposit_limit;
  for (int d = cashup_denomination_count - 1; d >= 0; d--) {
    int64_t going = plan->deposit.pieces.data[d], held = plan->held_back.pieces.data[d];
    EXPECT(held >= 0 && going + held == whole.ok.deposit.pieces.data[d]);
    EXPECT(plan->safe.pieces.data[d] == whole.ok.safe.pieces.data[d] + held);

    room -= going * cents[d];
    int64_t lot = d <= cashup_Denomination_r5 ? shop->bag_sizes.pieces.data[d] : 1;
    EXPECT(room >= 0 && (held == 0 || room < lot * cents[d]));
  }
  cashup_drop_Plan(&whole.ok);
}

static void expect_good_plan(const cashup_Shop *shop) {
  cashup_PlanOrProblem made = cashup_plan(shop);
  EXPECT(made.kind == cashup_PlanOrProblem_ok);
  expect_moves_reach_plan(shop, &made.ok);
  expect_fair_and_bagged(shop, &made.ok);
  expect_minimums(shop, &made.ok);
  expect_order_and_gap(shop, &made.ok);
  expect_limit_kept(shop, &made.ok);
  cashup_drop_Plan(&made.ok);
}

// What kind of random shop to make.
typedef struct {
  size_t till_count;
  int64_t most_counted, most_used;
  bool has_floors;
} Recipe;

// Returns a shop with no waits, deliveries or deposit limit.
static cashup_Shop random_shop(Recipe recipe) {
  size_t count = recipe.till_count;
  cashup_Till *tills = zeroed(count, sizeof *tills);
  cashup_Cash *days = zeroed(count * DAYS, sizeof *days);
  for (size_t i = 0; i < count * DAYS; i++) days[i] = random_cash(recipe.most_used);
  for (size_t i = 0; i < count; i++) {
    tills[i].counted = random_cash(recipe.most_counted);
    tills[i].recent_days = (cashup_CashSlice){&days[i * DAYS], DAYS};
    if (recipe.has_floors) tills[i].floor = random_cash(recipe.most_used);
  }

  cashup_Cash safe = random_cash(recipe.most_counted);
  return (cashup_Shop){.tills = {tills, count}, .safe = safe, .bag_sizes = usual_bags};
}

// Adds a delivery for each till. Some are due after the longest wait.
static void add_waits_and_deliveries(cashup_Shop *shop, Recipe recipe) {
  cashup_Delivery *deliveries = zeroed(recipe.till_count, sizeof *deliveries);
  for (size_t i = 0; i < recipe.till_count; i++) {
    deliveries[i] = (cashup_Delivery){.cash = random_cash(recipe.most_counted), .due_day = 1 + i % 9};
  }
  shop->waits = random_cash(cashup_max_wait).pieces;
  shop->deliveries = (cashup_DeliverySlice){deliveries, recipe.till_count};
}

static void free_random_shop(cashup_Shop *shop) {
  free((void *)shop->deliveries.data);

  // All of the tills' days are in one block, which starts with the first till's.
  if (shop->tills.size > 0) free((void *)shop->tills.data[0].recent_days.data);
  free((void *)shop->tills.data);
}

static void test_plain_shop(Recipe recipe) {
  cashup_Shop shop = random_shop(recipe);
  expect_good_plan(&shop);
  free_random_shop(&shop);
}

static void test_shop_with_deliveries(Recipe recipe) {
  cashup_Shop shop = random_shop(recipe);
  add_waits_and_deliveries(&shop, recipe);
  expect_good_plan(&shop);
  free_random_shop(&shop);
}

static void test_shop_with_deposit_limit(Recipe recipe) {
  cashup_Shop shop = random_shop(recipe);
  add_waits_and_deliveries(&shop, recipe);

  // In the largest shops, this is the largest limit that's allowed.
  int64_t limit = 1 + random_cash(recipe.most_counted * 100000).pieces.data[0];
  shop.deposit_limit = limit < cashup_max_deposit_limit ? limit : cashup_max_deposit_limit;
  expect_good_plan(&shop);
  free_random_shop(&shop);
}

// Runs a test on many small shops and a few large ones, with and without floors.
static void on_random_shops(void (*test)(Recipe), size_t most_tills) {
  for (int has_floors = 0; has_floors <= 1; has_floors++) {
    for (int i = 0; i < 2000; i++) test((Recipe){1 + i % 30, 200, 1 + i % 170, has_floors});

    // The largest counts, first with plenty of everything and then with a shortage.
    test((Recipe){most_tills, cashup_max_count, cashup_max_count / 3, has_floors});
    test((Recipe){most_tills, cashup_max_count, cashup_max_count, has_floors});
  }
}

// With the usual bags, this shop's order, deposit and what's held back would all be wrong.
static void test_other_bag_sizes(void) {
  cashup_Cash day = {.pieces.data[cashup_Denomination_r200] = 1};
  cashup_Till till = {.counted = day, .recent_days = {&day, 1}};
  cashup_Shop shop = {.tills = {&till, 1}, .bag_sizes = usual_bags, .deposit_limit = 40000};
  shop.safe.pieces.data[cashup_Denomination_r5] = 100;
  shop.bag_sizes.pieces.data[cashup_Denomination_r5] = 50;
  shop.bag_sizes.pieces.data[cashup_Denomination_r200] = 1;
  expect_good_plan(&shop);
}

static void test_no_tills(void) {
  cashup_Shop shop = {.tills = {NULL, 0}, .bag_sizes = usual_bags};
  shop.safe.pieces.data[cashup_Denomination_r5] = 47;

  cashup_PlanOrProblem made = cashup_plan(&shop);
  EXPECT(made.kind == cashup_PlanOrProblem_ok);
  EXPECT(made.ok.deposit.pieces.data[cashup_Denomination_r5] == 40);
  EXPECT(cashup_value_in_cents(&made.ok.safe).value == 3500);
  cashup_drop_Plan(&made.ok);
}

static void test_refusals(void) {
  cashup_Cash day = {0};
  cashup_Till tills[2] = {{.recent_days = {&day, 1}}, {.recent_days = {NULL, 0}}};
  cashup_Shop shop = {.tills = {tills, 2}, .bag_sizes = usual_bags};

  cashup_PlanOrProblem made = cashup_plan(&shop);
  EXPECT(made.kind == cashup_PlanOrProblem_failed);
  EXPECT(made.failed.kind == cashup_Problem_no_recent_days && made.failed.no_recent_days == 1);

  tills[0].counted.pieces.data[cashup_Denomination_r20] = -1;
  made = cashup_plan(&shop);
  EXPECT(made.kind == cashup_PlanOrProblem_failed && made.failed.kind == cashup_Problem_bad_till_count);

  const char *expected = "till 1's count of R20 has to be from 0 to 1000000000";
  cashup_Text reason = cashup_describe(&made.failed);
  EXPECT(reason.size == strlen(expected) && memcmp(reason.data, expected, reason.size) == 0);
  cashup_drop_Text(&reason);
}

static void test_new_till(void) {
  cashup_Till till = {.recent_days = {NULL, 0}, .floor.pieces.data[cashup_Denomination_r5] = 10};
  cashup_Shop shop = {.tills = {&till, 1}, .bag_sizes = usual_bags};
  shop.safe.pieces.data[cashup_Denomination_r5] = 25;

  cashup_PlanOrProblem made = cashup_plan(&shop);
  EXPECT(made.kind == cashup_PlanOrProblem_ok);
  EXPECT(memcmp(&made.ok.floats.data[0].cash, &till.floor, sizeof till.floor) == 0);
  cashup_drop_Plan(&made.ok);

  till.floor.pieces.data[cashup_Denomination_r5] = cashup_max_count + 1;
  made = cashup_plan(&shop);
  EXPECT(made.kind == cashup_PlanOrProblem_failed && made.failed.kind == cashup_Problem_bad_floor);
  EXPECT(made.failed.bad_floor.till == 0 && made.failed.bad_floor.denomination == cashup_Denomination_r5);
}

static void test_bad_waits_and_deliveries(void) {
  cashup_Delivery deliveries[2] = {{.due_day = 1}, {.cash.pieces.data[cashup_Denomination_r5] = -1}};
  cashup_Shop shop = {.bag_sizes = usual_bags, .deliveries = {deliveries, 2}};

  shop.waits.data[cashup_Denomination_r2] = cashup_max_wait + 1;
  cashup_PlanOrProblem made = cashup_plan(&shop);
  EXPECT(made.kind == cashup_PlanOrProblem_failed && made.failed.kind == cashup_Problem_bad_wait);
  EXPECT(made.failed.bad_wait == cashup_Denomination_r2);

  shop.waits.data[cashup_Denomination_r2] = cashup_max_wait;
  made = cashup_plan(&shop);
  EXPECT(made.kind == cashup_PlanOrProblem_failed && made.failed.kind == cashup_Problem_bad_delivery_count);
  EXPECT(made.failed.bad_delivery_count.delivery == 1);
  EXPECT(made.failed.bad_delivery_count.denomination == cashup_Denomination_r5);

  deliveries[1].cash.pieces.data[cashup_Denomination_r5] = 0;
  made = cashup_plan(&shop);
  EXPECT(made.kind == cashup_PlanOrProblem_failed && made.failed.kind == cashup_Problem_bad_due_day);
  EXPECT(made.failed.bad_due_day == 1);
}

static void test_bad_deposit_limit(void) {
  cashup_Shop shop = {.bag_sizes = usual_bags, .deposit_limit = cashup_max_deposit_limit + 1};
  cashup_PlanOrProblem made = cashup_plan(&shop);
  EXPECT(made.kind == cashup_PlanOrProblem_failed && made.failed.kind == cashup_Problem_bad_deposit_limit);
}

static void test_unknown_cases(void) {
  static cashup_Str label;
  EXPECT(cashup_TRY(NULL, label = cashup_label(cashup_Denomination_r200)) == cashup_RETURNED);
  EXPECT(label.size == 4 && memcmp(label.data, "R200", 4) == 0);
  EXPECT(cashup_TRY(NULL, cashup_label(cashup_denomination_count)) == cashup_PANICKED);

  cashup_Problem problem = {.kind = cashup_Problem_bad_deposit_limit + 1};
  EXPECT(cashup_TRY(NULL, cashup_describe(&problem)) == cashup_PANICKED);
}

// Plans a shop and drops the plan, with all of the memory coming from the heap.
static cashup_TryStatus try_plan(cashup_Heap *heap, const cashup_Shop *shop) {
  static cashup_PlanOrProblem made;
  cashup_TryStatus status = cashup_TRY(heap, made = cashup_plan(shop));
  if (status != cashup_RETURNED) return status;

  EXPECT(made.kind == cashup_PlanOrProblem_ok);
  expect_moves_reach_plan(shop, &made.ok);
  return cashup_TRY(heap, cashup_drop_Plan(&made.ok));
}

static void test_memory(void) {
  enum { TILLS = 1000 };
  cashup_Cash day = random_cash(50);
  cashup_Till *tills = zeroed(TILLS, sizeof *tills);
  for (size_t i = 0; i < TILLS; i++) {
    tills[i] = (cashup_Till){.counted = random_cash(200), .recent_days = {&day, 1}};
  }
  cashup_Shop shop = {.tills = {tills, TILLS}, .bag_sizes = usual_bags};

  // The caller survives running out.
  cashup_Heap small = {.limit = 64 * 1024};
  EXPECT(try_plan(&small, &shop) == cashup_OUT_OF_MEMORY);

  // One plan needs under 4 kB a till, and dropping it frees everything.
  cashup_Heap enough = {.limit = TILLS * 4000};
  EXPECT(try_plan(&enough, &shop) == cashup_RETURNED);
  EXPECT(enough.size == 0);

  cashup_free_heap(&enough);
  free(tills);
}

int main(int argc, char **argv) {
  test_other_bag_sizes();
  test_no_tills();
  test_refusals();
  test_new_till();
  test_bad_waits_and_deliveries();
  test_bad_deposit_limit();
  test_unknown_cases();
  test_memory();

  size_t most_tills = argc > 1 ? strtoul(argv[1], NULL, 10) : 50000;
  on_random_shops(test_plain_shop, most_tills);
  on_random_shops(test_shop_with_deliveries, most_tills);
  on_random_shops(test_shop_with_deposit_limit, most_tills);
  return EXIT_SUCCESS;
}
