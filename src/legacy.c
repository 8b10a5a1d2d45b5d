// Passes the calls of legacy.stet to the old programs.
// files: legacy
// cc: -Ilegacy legacy/revwrite.c legacy/revread.c
#include "revfile.h"
#include "stet.h"

static const enum rev_category old_categories[] = {
  [OldCategory_room] = REV_ROOM,
  [OldCategory_meal] = REV_MEAL,
  [OldCategory_spa] = REV_SPA,
  [OldCategory_package] = REV_PACKAGE,
};

static long old_night(TimeDate date) { return date.year * 10000 + date.month * 100 + date.day; }

// The types Hotel and Reference allow no zero byte, so both are safe to use as C strings.
static Bytes legacy_write(Text hotel, TimeDate night, Rates rates, OldPostingList postings) {
  struct rev_posting *old_postings = stet_allocate(postings.size * sizeof *old_postings);
  for (size_t i = 0; i < postings.size; i++) {
    OldPosting posting = postings.data[i];
    old_postings[i] = (struct rev_posting){
      .night = old_night(posting.night),
      .reference = posting.reference.data,
      .category = old_categories[posting.category],
      .cents = posting.amount.units,
      .is_cancellation = posting.is_cancellation,
    };
  }

  int old_rates[REV_TAX_CATEGORIES] = {
    [REV_ROOM] = rates.room.units,
    [REV_MEAL] = rates.meal.units,
    [REV_SPA] = rates.spa.units,
  };
  char *file = stet_allocate((postings.size + 2) * REV_LINE);
  size_t size = rev_write(file, hotel.data, old_night(night), old_rates, old_postings, postings.size);
  return (Bytes){(const uint8_t *)file, size};
}

static Sum new_sum(struct rev_sum sum) { return (Sum){.gross = {sum.gross}, .vat = {sum.vat}}; }

static StetOutcome legacy_read(Bytes file, StetOutcome ok(Totals result)) {
  struct rev_totals totals;
  long line;
  const char *problem = rev_read((const char *)file.data, file.size, &totals, &line);
  if (problem) return fail_with_Rejected((Rejected){.line = line, .reason = stet_string(problem)});
  return ok((Totals){
    .details = totals.details,
    .room = new_sum(totals.by_category[REV_ROOM]),
    .meal = new_sum(totals.by_category[REV_MEAL]),
    .spa = new_sum(totals.by_category[REV_SPA]),
  });
}

static StetOutcome legacy_read_detail(Bytes line, StetOutcome ok(Sum result)) {
  enum rev_category category;
  struct rev_sum amounts;
  const char *problem = rev_read_detail((const char *)line.data, &category, &amounts);
  if (problem) return fail_with_Rejected((Rejected){.line = 1, .reason = stet_string(problem)});
  return ok(new_sum(amounts));
}
