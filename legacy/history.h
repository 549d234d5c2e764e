/* history.h - undo and redo for a buffer.
 *
 * Every edit is logged as one record. A run of records that starts with a
 * flagged one is a group, and is undone together.
 */
#ifndef HISTORY_H
#define HISTORY_H

#include <time.h>

#include "buffer.h"

struct record;

struct history {
    struct record *oldest;
    struct record *current;     /* the last one not undone, or NULL */
    size_t held;                /* characters in all the records */
    size_t limit;               /* how many to hold */
    time_t last_edit;
    int sealed;                 /* the next record must start a group */
    long changes;               /* edits since the last save, less undos */
};

void history_init(struct history *h, size_t limit);
void history_free(struct history *h);

/* Does a buffer_replace, and logs it. */
void history_replace(struct history *h, struct buffer *b, size_t at,
                     size_t count, const rune *text, size_t length,
                     int pasted, time_t now);

/* These return how many records they went through. If there were any, they
 * set *cursor to the end of the last change. */
size_t history_undo(struct history *h, struct buffer *b, size_t *cursor);
size_t history_redo(struct history *h, struct buffer *b, size_t *cursor);

void history_mark_saved(struct history *h);
int history_is_saved(const struct history *h);

#endif
