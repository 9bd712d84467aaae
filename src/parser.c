// The C side of parser.stet, which passes its calls on to the older parser.
// files: legacy
// cc: -Ilegacy legacy/fimg.c -pthread
#include <pthread.h>
#include <stdlib.h>
#include <string.h>
#include "fimg.h"
#include "stet.h"

// Calls may come on several threads, and the older parser has just one buffer.
struct Parser {
  pthread_mutex_t lock;
  struct fimg_parser *fimg;
};

static Parser *parser_Parser_new(void) {
  Parser *self = malloc(sizeof *self);
  if (!self || pthread_mutex_init(&self->lock, NULL) != 0) abort();
  self->fimg = fimg_new();
  return self;
}

static void parser_free_Parser(Parser *self) {
  fimg_free(self->fimg);
  pthread_mutex_destroy(&self->lock);
  free(self);
}

static void parser_Parser_ping(Parser *self) {
  (void)self;
}

static Layout copy_layout(const struct fimg_table *table) {
  Layout layout = {.table_end = table->end};
  for (size_t i = 0; i < table->count; i++) {
    const struct fimg_section *entry = &table->sections[i];
    Section section = {.name = stet_string(entry->name), .offset = entry->offset, .size = entry->size};
    memcpy(section.digest.data, entry->digest, FIMG_DIGEST_SIZE);
    stet_push(&layout.sections, section);
  }
  return layout;
}

static StetOutcome parser_Parser_parse(Parser *self, Bytes head, int64_t file_size,
                                       StetOutcome ok(Layout result)) {
  struct fimg_table table;
  Layout layout = {0};

  pthread_mutex_lock(&self->lock);
  enum fimg_status status = fimg_parse(self->fimg, head.data, head.size, file_size, &table);
  if (status == FIMG_OK) layout = copy_layout(&table);
  pthread_mutex_unlock(&self->lock);

  switch (status) {
    case FIMG_OK: return ok(layout);
    case FIMG_NOT_AN_IMAGE: return fail_with_Damage(Damage_not_an_image);
    case FIMG_SHORT_HEADER: return fail_with_Damage(Damage_short_header);
    case FIMG_BAD_VERSION: return fail_with_Damage(Damage_bad_version);
    case FIMG_SHORT_TABLE: return fail_with_Damage(Damage_short_table);
    case FIMG_BAD_NAME: return fail_with_Damage(Damage_bad_name);
    case FIMG_BAD_RANGE: return fail_with_Damage(Damage_bad_range);
  }
  abort();
}
