/* The old totaling reader, which the controllers run on each file. */
#include <string.h>
#include "revfile.h"

static int get_digits(const char *at, int width, long long *value)
{
    int i;

    *value = 0;
    for (i = 0; i < width; i++) {
        if (at[i] < '0' || at[i] > '9')
            return 0;
        *value = *value * 10 + (at[i] - '0');
    }
    return 1;
}

static int get_amount(const char *at, int width, long long *value)
{
    static const char endings[] = "{ABCDEFGHI}JKLMNOPQR";
    const char *ending = memchr(endings, at[width - 1], 20);

    if (!ending || !get_digits(at, width - 1, value))
        return 0;
    *value = *value * 10 + (ending - endings) % 10;
    if (ending - endings >= 10)
        *value = -*value;
    return 1;
}

static int is_line(const char *line, char kind)
{
    return line[0] == kind && memcmp(line + REV_LINE - 2, "\r\n", 2) == 0;
}

const char *rev_read_detail(const char *line, enum rev_category *category,
                            struct rev_sum *amounts)
{
    long long unused;

    if (!is_line(line, 'D'))
        return "not a detail line";
    if (!get_digits(line + 1, 8, &unused) || !get_digits(line + 25, 4, &unused))
        return "bad night or rate";

    if (memcmp(line + 21, "ROOM", 4) == 0)
        *category = REV_ROOM;
    else if (memcmp(line + 21, "MEAL", 4) == 0)
        *category = REV_MEAL;
    else if (memcmp(line + 21, "SPA ", 4) == 0)
        *category = REV_SPA;
    else
        return "unknown category";

    if (!get_amount(line + 29, 7, &amounts->gross) || !get_amount(line + 36, 7, &amounts->vat))
        return "bad amount";
    return NULL;
}

const char *rev_read(const char *file, size_t size, struct rev_totals *totals,
                     long *line_number)
{
    struct rev_sum sum = { 0, 0 }, stated;
    long long number;

    memset(totals, 0, sizeof *totals);
    *line_number = 1;
    if (size < REV_LINE || !is_line(file, 'H') || !get_digits(file + 7, 8, &number))
        return "no header";

    for (;;) {
        enum rev_category category;
        struct rev_sum amounts;
        const char *problem;

        file += REV_LINE;
        size -= REV_LINE;
        ++*line_number;
        if (size < REV_LINE)
            return "the file ends before its trailer";
        if (is_line(file, 'T'))
            break;
        if (totals->details == REV_MAX_DETAILS)
            return "too many details";

        problem = rev_read_detail(file, &category, &amounts);
        if (problem)
            return problem;
        totals->details++;
        totals->by_category[category].gross += amounts.gross;
        totals->by_category[category].vat += amounts.vat;
        sum.gross += amounts.gross;
        sum.vat += amounts.vat;
    }

    if (!get_digits(file + 1, 6, &number) || !get_amount(file + 7, 13, &stated.gross)
        || !get_amount(file + 20, 13, &stated.vat))
        return "bad trailer";
    if (number != totals->details || stated.gross != sum.gross || stated.vat != sum.vat)
        return "the trailer doesn't match the details";
    if (size != REV_LINE)
        return "there's more after the trailer";
    return NULL;
}
