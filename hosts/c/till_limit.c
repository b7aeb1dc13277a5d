// Tests the built library at its limits of a billion tills and a billion deliveries, and just past them.
#include <stdio.h>
#include <stdlib.h>
#include <sys/mman.h>
#include "cashup.h"

int main(void) {
  // These tills take 192 GB of address space, but are all zeros and never written, so they cost
  // only their page tables. Huge pages make that cheaper, if the machine has them.
  size_t limit = cashup_max_tills, bytes = (limit + 1) * sizeof(cashup_Till);
  cashup_Till *tills = mmap(NULL, bytes, PROT_READ, MAP_PRIVATE | MAP_ANONYMOUS, -1, 0);
  if (tills == MAP_FAILED) {
    perror("no room for a billion tills");
    return EXIT_FAILURE;
  }
#ifdef MADV_HUGEPAGE
  madvise(tills, bytes, MADV_HUGEPAGE);
#endif

  // At the limit the call goes ahead, and finds that the first till has no days.
  static cashup_PlanOrProblem made;
  cashup_Shop shop = {.tills = {tills, limit}};
  if (cashup_TRY(NULL, made = cashup_plan(&shop)) != cashup_RETURNED
      || made.kind != cashup_PlanOrProblem_failed
      || made.failed.kind != cashup_Problem_no_recent_days
      || made.failed.no_recent_days != 0) {
    fputs("FAILED: a billion tills should be looked at, and refused for having no days\n", stderr);
    return EXIT_FAILURE;
  }

  shop.tills.size = limit + 1;
  if (cashup_TRY(NULL, made = cashup_plan(&shop)) != cashup_PANICKED) {
    fputs("FAILED: one more till should stop the call\n", stderr);
    return EXIT_FAILURE;
  }

  // A delivery is smaller than a till, so the same zeros serve. The first has no due day.
  _Static_assert(sizeof(cashup_Delivery) <= sizeof(cashup_Till), "the deliveries have to fit");
  shop = (cashup_Shop){.deliveries = {(const cashup_Delivery *)tills, cashup_max_deliveries}};
  for (int d = 0; d < cashup_denomination_count; d++) shop.bag_sizes.pieces.data[d] = 1;
  if (cashup_TRY(NULL, made = cashup_plan(&shop)) != cashup_RETURNED
      || made.kind != cashup_PlanOrProblem_failed
      || made.failed.kind != cashup_Problem_bad_due_day
      || made.failed.bad_due_day != 0) {
    fputs("FAILED: a billion deliveries should be looked at, and refused for having no due day\n", stderr);
    return EXIT_FAILURE;
  }

  shop.deliveries.size++;
  if (cashup_TRY(NULL, made = cashup_plan(&shop)) != cashup_PANICKED) {
    fputs("FAILED: one more delivery should stop the call\n", stderr);
    return EXIT_FAILURE;
  }
  return EXIT_SUCCESS;
}
