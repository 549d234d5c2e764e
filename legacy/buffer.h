/* buffer.h - the text being edited, kept in a gap buffer.
 *
 * Positions count characters from 0. Callers must keep every range inside
 * the text. Running out of memory ends the process.
 */
#ifndef BUFFER_H
#define BUFFER_H

#include <stddef.h>
#include <stdint.h>

typedef uint32_t rune;          /* one Unicode code point */

struct buffer {
    rune *runes;
    size_t capacity;
    size_t gap_start;           /* runes[gap_start..gap_end) is unused */
    size_t gap_end;
};

/* Like realloc for an array, but never returns NULL. */
void *xrealloc(void *old, size_t count, size_t size);

void buffer_init(struct buffer *b);
void buffer_free(struct buffer *b);
size_t buffer_length(const struct buffer *b);

/* Copies the `count` characters that start at `at` into `out`. */
void buffer_read(const struct buffer *b, size_t at, size_t count, rune *out);

/* Replaces the `count` characters that start at `at` with `text`. */
void buffer_replace(struct buffer *b, size_t at, size_t count,
                    const rune *text, size_t length);

#endif
