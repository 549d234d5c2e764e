/* This is the history that is being replaced, and the new one is compared
 * with it as it is. Don't mend its habits: README.md lists them. */
#include <ctype.h>
#include <stdlib.h>
#include <string.h>

#include "history.h"

#define PAUSE_SECONDS 1

struct record {
    struct record *prev, *next;
    int starts_group;
    size_t at, removed, inserted;
    rune text[];                /* what was removed, then what was inserted */
};

void history_init(struct history *h, size_t limit)
{
    memset(h, 0, sizeof *h);
    h->limit = limit;
}

static struct record *first_undone(const struct history *h)
{
    return h->current != NULL ? h->current->next : h->oldest;
}

/* Frees a record, and returns the one after it. */
static struct record *release(struct history *h, struct record *r)
{
    struct record *next = r->next;

    h->held -= r->removed + r->inserted;
    free(r);
    return next;
}

void history_free(struct history *h)
{
    while (h->oldest != NULL)
        h->oldest = release(h, h->oldest);
}

static int in_word(rune c)
{
    return c < 128 && (isalnum((int)c) || c == '_' || c == '\'');
}

/* Whether r carries on from the record before it. */
static int continues(const struct record *r)
{
    const struct record *p = r->prev;

    if (p == NULL || (p->inserted > 0) != (r->inserted > 0))
        return 0;
    if (r->inserted == 0)
        return r->at == p->at || r->at + r->removed == p->at;
    if (r->removed > 0 || r->at != p->at + p->inserted)
        return 0;
    return in_word(r->text[0])
        || !in_word(p->text[p->removed + p->inserted - 1]);
}

static void append(struct history *h, struct record *r)
{
    struct record *undone = first_undone(h);

    while (undone != NULL)
        undone = release(h, undone);
    r->prev = h->current;
    r->next = NULL;
    if (h->current != NULL)
        h->current->next = r;
    else
        h->oldest = r;
    h->current = r;
    h->held += r->removed + r->inserted;
}

static void trim(struct history *h)
{
    while (h->held > h->limit && h->oldest != h->current) {
        h->oldest = release(h, h->oldest);
        h->oldest->prev = NULL;
        h->oldest->starts_group = 1;
    }
}

void history_replace(struct history *h, struct buffer *b, size_t at,
                     size_t count, const rune *text, size_t length,
                     int pasted, time_t now)
{
    struct record *r;

    r = xrealloc(NULL, 1, sizeof *r + (count + length) * sizeof(rune));
    r->at = at;
    r->removed = count;
    r->inserted = length;
    buffer_read(b, at, count, r->text);
    buffer_replace(b, at, count, text, length);
    buffer_read(b, at, length, r->text + count);

    append(h, r);
    r->starts_group = h->sealed || pasted || !continues(r)
        || now - h->last_edit > PAUSE_SECONDS;
    h->sealed = 0;
    h->last_edit = now;
    h->changes++;
    trim(h);
}

size_t history_undo(struct history *h, struct buffer *b, size_t *cursor)
{
    struct record *r;
    size_t n = 0;

    while ((r = h->current) != NULL) {
        buffer_replace(b, r->at, r->inserted, r->text, r->removed);
        *cursor = r->at + r->removed;
        h->current = r->prev;
        h->sealed = 1;
        h->changes--;
        n++;
        if (r->starts_group)
            break;
    }
    return n;
}

size_t history_redo(struct history *h, struct buffer *b, size_t *cursor)
{
    struct record *r;
    size_t n = 0;

    while ((r = first_undone(h)) != NULL && (n == 0 || !r->starts_group)) {
        buffer_replace(b, r->at, r->removed, r->text + r->removed,
                       r->inserted);
        *cursor = r->at + r->inserted;
        h->current = r;
        h->changes++;
        n++;
    }
    return n;
}

void history_mark_saved(struct history *h)
{
    h->changes = 0;
}

int history_is_saved(const struct history *h)
{
    return h->changes == 0;
}
