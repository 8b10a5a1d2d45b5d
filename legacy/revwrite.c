/* The old writer. It's kept as the reference for the new one, so its faults
 * must stay:
 *   - A package is booked whole, as a room, on the night that it's sold.
 *   - Digits that don't fit in a field are dropped.
 *   - A cancellation is taxed at tonight's rate, whatever was first charged.
 */
#include <string.h>
#include "revfile.h"

#define AMOUNT_LIMIT 10000000LL

static char *put_text(char *at, int width, const char *text)
{
    int i;

    for (i = 0; i < width; i++)
        at[i] = *text ? *text++ : ' ';
    return at + width;
}

static char *put_digits(char *at, int width, long long value)
{
    int i;

    for (i = width - 1; i >= 0; i--) {
        at[i] = (char)('0' + value % 10);
        value /= 10;
    }
    return at + width;
}

static char *put_amount(char *at, int width, long long magnitude, int is_negative)
{
    at = put_digits(at, width, magnitude);
    at[-1] = (is_negative ? "}JKLMNOPQR" : "{ABCDEFGHI")[at[-1] - '0'];
    return at;
}

static char *put_total(char *at, long long total)
{
    return put_amount(at, 13, total < 0 ? -total : total, total < 0);
}

static char *end_line(char *at, int spaces)
{
    at = put_text(at, spaces, "");
    memcpy(at, "\r\n", 2);
    return at + 2;
}

size_t rev_write(char *out, const char *hotel, long night,
                 const int rates[REV_TAX_CATEGORIES],
                 const struct rev_posting *postings, size_t count)
{
    static const char *const codes[] = { "ROOM", "MEAL", "SPA" };
    long long gross_total = 0, vat_total = 0;
    char *at = out;
    size_t i;

    *at++ = 'H';
    at = put_text(at, 6, hotel);
    at = put_digits(at, 8, night);
    at = end_line(at, 28);

    for (i = 0; i < count; i++) {
        const struct rev_posting *p = &postings[i];
        int category = p->category == REV_PACKAGE ? REV_ROOM : p->category;
        long long rate = rates[category];
        long long cents = p->is_cancellation ? -p->cents : p->cents;
        int sign = cents < 0 ? -1 : 1;
        long long gross = sign * cents;
        /* Half a cent rounds up. */
        long long vat = (2 * gross * rate + 10000 + rate) / (2 * (10000 + rate));

        /* Both amounts take the posting's sign, so no VAT on a refund is "}". */
        *at++ = 'D';
        at = put_digits(at, 8, p->night);
        at = put_text(at, 12, p->reference);
        at = put_text(at, 4, codes[category]);
        at = put_digits(at, 4, rate);
        at = put_amount(at, 7, gross, sign < 0);
        at = put_amount(at, 7, vat, sign < 0);
        at = end_line(at, 0);

        /* The trailer adds up what the fields hold, so the file still balances. */
        gross_total += sign * (gross % AMOUNT_LIMIT);
        vat_total += sign * (vat % AMOUNT_LIMIT);
    }

    *at++ = 'T';
    at = put_digits(at, 6, (long long)count);
    at = put_total(at, gross_total);
    at = put_total(at, vat_total);
    at = end_line(at, 10);
    return (size_t)(at - out);
}
