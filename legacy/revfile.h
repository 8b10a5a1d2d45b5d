/* The nightly revenue file, with its old writer and its totaling reader.
 *
 * A file is a header, any number of details and a trailer. Each line is 43
 * ASCII characters and CR LF. Text is padded with spaces on the right, and
 * numbers with zeros on the left.
 *
 *   header   H  hotel(6) night(8) spaces(28)
 *   detail   D  night(8) reference(12) category(4) rate(4) gross(7) vat(7)
 *   trailer  T  details(6) gross(13) vat(13) spaces(10)
 *
 * A night is YYYYMMDD, and a category is ROOM, MEAL or SPA. A rate is in
 * hundredths of a percent. Amounts are in cents, and the gross includes the
 * VAT. An amount's last character is its last digit and its sign together:
 *
 *   digit     0 1 2 3 4 5 6 7 8 9
 *   positive  { A B C D E F G H I
 *   negative  } J K L M N O P Q R
 */
#ifndef REVFILE_H
#define REVFILE_H

#include <stddef.h>

#define REV_LINE 45 /* with its CR LF */
#define REV_MAX_DETAILS 999999

enum rev_category { REV_ROOM, REV_MEAL, REV_SPA, REV_PACKAGE };
#define REV_TAX_CATEGORIES 3 /* A package has no rate or code of its own. */

/* For a cancellation, the front desk sends the first posting again, flagged. */
struct rev_posting {
    long night; /* YYYYMMDD */
    const char *reference;
    enum rev_category category;
    long long cents;
    int is_cancellation;
};

/* Writes one hotel's file for one night, with a detail for each posting, in
 * order. `rates` are that night's. `out` needs room for count + 2 lines, and
 * count can't be above REV_MAX_DETAILS. Returns the number of bytes written. */
size_t rev_write(char *out, const char *hotel, long night,
                 const int rates[REV_TAX_CATEGORIES],
                 const struct rev_posting *postings, size_t count);

struct rev_sum {
    long long gross, vat;
};

struct rev_totals {
    long details;
    struct rev_sum by_category[REV_TAX_CATEGORIES];
};

/* Reads one detail line of REV_LINE bytes. Returns NULL, or what's wrong. */
const char *rev_read_detail(const char *line, enum rev_category *category,
                            struct rev_sum *amounts);

/* Totals a file, and checks it against its trailer. Returns NULL, or else
 * what's wrong, with the number of the line in *line_number. */
const char *rev_read(const char *file, size_t size, struct rev_totals *totals,
                     long *line_number);

#endif
