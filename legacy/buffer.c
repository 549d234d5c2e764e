#include <stdlib.h>
#include <string.h>

#include "buffer.h"

#define FIRST_CAPACITY 16

void *xrealloc(void *old, size_t count, size_t size)
{
    void *p;

    if (count > SIZE_MAX / size)
        abort();
    p = realloc(old, count > 0 ? count * size : 1);
    if (p == NULL)
        abort();
    return p;
}

void buffer_init(struct buffer *b)
{
    b->runes = xrealloc(NULL, FIRST_CAPACITY, sizeof(rune));
    b->capacity = b->gap_end = FIRST_CAPACITY;
    b->gap_start = 0;
}

void buffer_free(struct buffer *b)
{
    free(b->runes);
}

size_t buffer_length(const struct buffer *b)
{
    return b->capacity - (b->gap_end - b->gap_start);
}

void buffer_read(const struct buffer *b, size_t at, size_t count, rune *out)
{
    size_t gap = b->gap_end - b->gap_start;
    size_t i;

    for (i = at; i < at + count; i++)
        *out++ = b->runes[i < b->gap_start ? i : i + gap];
}

static void move_gap(struct buffer *b, size_t at)
{
    size_t gap = b->gap_end - b->gap_start;

    if (at < b->gap_start)
        memmove(b->runes + at + gap, b->runes + at,
                (b->gap_start - at) * sizeof(rune));
    else
        memmove(b->runes + b->gap_start, b->runes + b->gap_end,
                (at - b->gap_start) * sizeof(rune));
    b->gap_start = at;
    b->gap_end = at + gap;
}

static void widen_gap(struct buffer *b, size_t needed)
{
    size_t tail = b->capacity - b->gap_end;
    size_t capacity = 2 * b->capacity + needed;

    b->runes = xrealloc(b->runes, capacity, sizeof(rune));
    memmove(b->runes + capacity - tail, b->runes + b->gap_end,
            tail * sizeof(rune));
    b->capacity = capacity;
    b->gap_end = capacity - tail;
}

void buffer_replace(struct buffer *b, size_t at, size_t count,
                    const rune *text, size_t length)
{
    move_gap(b, at);
    b->gap_end += count;
    if (b->gap_end - b->gap_start < length)
        widen_gap(b, length);
    while (length-- > 0)
        b->runes[b->gap_start++] = *text++;
}
