// The C side of gap_buffer.stet.
// files: legacy
// cc: -Ilegacy legacy/buffer.c
#include <stdlib.h>
#include "buffer.h"
#include "stet.h"

struct GapBuffer {
  struct buffer buffer;
};

// The old code trusts its callers, and would reach outside its memory.
static bool is_inside(const GapBuffer *self, int64_t at, int64_t count) {
  return (size_t)(at + count) <= buffer_length(&self->buffer);
}

static GapBuffer *gap_buffer_GapBuffer_new(void) {
  GapBuffer *self = xrealloc(NULL, 1, sizeof *self);
  buffer_init(&self->buffer);
  return self;
}

static void gap_buffer_free_GapBuffer(GapBuffer *self) {
  buffer_free(&self->buffer);
  free(self);
}

static int64_t gap_buffer_GapBuffer_size(GapBuffer *self) { return buffer_length(&self->buffer); }

static StetOutcome gap_buffer_GapBuffer_slice(GapBuffer *self, int64_t at, int64_t count,
                                              StetOutcome ok(U32List result)) {
  if (!is_inside(self, at, count)) return fail_with_OutOfRange((OutOfRange){0});
  U32List text = {stet_allocate(count * sizeof(rune)), count};
  buffer_read(&self->buffer, at, count, text.data);
  return ok(text);
}

static StetOutcome gap_buffer_GapBuffer_replace(GapBuffer *self, int64_t at, int64_t count,
                                                U32List text, StetOutcome ok(void)) {
  if (!is_inside(self, at, count)) return fail_with_OutOfRange((OutOfRange){0});
  buffer_replace(&self->buffer, at, count, text.data, text.size);
  return ok();
}
