// The C side of old_editor.stet.
// files: legacy
// cc: -Ilegacy legacy/buffer.c legacy/history.c
#include <stdlib.h>
#include "history.h"
#include "stet.h"

#define MICROSECONDS_PER_SECOND 1000000

struct OldEditor {
  struct buffer buffer;
  struct history history;
  size_t anchor, cursor;
};

static OldEditor *old_editor_OldEditor_new(int64_t limit, U32List opened) {
  OldEditor *self = xrealloc(NULL, 1, sizeof *self);
  buffer_init(&self->buffer);
  buffer_replace(&self->buffer, 0, 0, opened.data, opened.size);
  history_init(&self->history, limit);
  self->anchor = self->cursor = 0;
  return self;
}

static void old_editor_free_OldEditor(OldEditor *self) {
  history_free(&self->history);
  buffer_free(&self->buffer);
  free(self);
}

static View old_editor_OldEditor_view(OldEditor *self) {
  size_t size = buffer_length(&self->buffer);
  U32List text = {stet_allocate(size * sizeof(rune)), size};
  buffer_read(&self->buffer, 0, size, text.data);
  return (View){text, {self->anchor, self->cursor}, history_is_saved(&self->history)};
}

static void old_editor_OldEditor_select(OldEditor *self, Selection selection) {
  self->anchor = selection.anchor;
  self->cursor = selection.cursor;
}

static void old_editor_OldEditor_apply(OldEditor *self, Edit request, Duration now) {
  // The old code trusts its callers, and would reach outside its memory.
  if ((size_t)(request.at + request.count) > buffer_length(&self->buffer)) abort();

  history_replace(&self->history, &self->buffer, request.at, request.count, request.text.data,
                  request.text.size, request.kind_ == EditKind_paste, now / MICROSECONDS_PER_SECOND);
  self->anchor = self->cursor = request.at + request.text.size;
}

static int64_t old_editor_OldEditor_undo(OldEditor *self) {
  size_t edits = history_undo(&self->history, &self->buffer, &self->cursor);
  if (edits > 0) self->anchor = self->cursor;
  return edits;
}

static int64_t old_editor_OldEditor_redo(OldEditor *self) {
  size_t edits = history_redo(&self->history, &self->buffer, &self->cursor);
  if (edits > 0) self->anchor = self->cursor;
  return edits;
}

static void old_editor_OldEditor_save(OldEditor *self) { history_mark_saved(&self->history); }
