#include "fimg.h"

#include <stdlib.h>
#include <string.h>

#define MAGIC "FLEETIMG"
#define MAGIC_SIZE 8
#define VERSION 1

#define HEADER_VERSION 8
#define HEADER_COUNT 10
#define HEADER_SIZE 12

#define ENTRY_OFFSET 32
#define ENTRY_LENGTH 40
#define ENTRY_DIGEST 48
#define ENTRY_SIZE 80

struct fimg_parser {
  struct fimg_section *sections;
  size_t capacity;
};

struct fimg_parser *fimg_new(void) {
  struct fimg_parser *parser = calloc(1, sizeof *parser);
  if (!parser) abort();
  return parser;
}

void fimg_free(struct fimg_parser *parser) {
  free(parser->sections);
  free(parser);
}

static void reserve(struct fimg_parser *parser, size_t count) {
  if (count <= parser->capacity) return;
  parser->sections = realloc(parser->sections, count * sizeof *parser->sections);
  if (!parser->sections) abort();
  parser->capacity = count;
}

static uint64_t little_endian(const uint8_t *bytes, size_t size) {
  uint64_t value = 0;
  while (size > 0) value = value << 8 | bytes[--size];
  return value;
}

static int is_valid_name(const uint8_t *field) {
  const uint8_t *end = memchr(field, 0, FIMG_NAME_SIZE);
  const uint8_t *at;

  /* This is the crash that SPEC.md speaks of: the parser trusts that a name is terminated. */
  if (!end) abort();

  for (at = field; at < end; at++) {
    if (*at < ' ' || *at > '~') return 0;
  }
  for (at = end; at < field + FIMG_NAME_SIZE; at++) {
    if (*at != 0) return 0;
  }
  return end > field;
}

static enum fimg_status parse_entry(const uint8_t *entry, uint64_t file_size,
                                    struct fimg_section *section) {
  if (!is_valid_name(entry)) return FIMG_BAD_NAME;
  memcpy(section->name, entry, FIMG_NAME_SIZE);
  section->offset = little_endian(entry + ENTRY_OFFSET, 8);
  section->size = little_endian(entry + ENTRY_LENGTH, 8);
  memcpy(section->digest, entry + ENTRY_DIGEST, FIMG_DIGEST_SIZE);

  /* This subtracts, since offset + size could wrap around. */
  if (section->offset > file_size || section->size > file_size - section->offset) {
    return FIMG_BAD_RANGE;
  }
  return FIMG_OK;
}

enum fimg_status fimg_parse(struct fimg_parser *parser, const uint8_t *head, size_t head_size,
                            uint64_t file_size, struct fimg_table *table) {
  size_t count, end, i;

  if (head_size < MAGIC_SIZE || memcmp(head, MAGIC, MAGIC_SIZE) != 0) return FIMG_NOT_AN_IMAGE;
  if (head_size < HEADER_SIZE) return FIMG_SHORT_HEADER;
  if (little_endian(head + HEADER_VERSION, 2) != VERSION) return FIMG_BAD_VERSION;

  count = little_endian(head + HEADER_COUNT, 2);
  end = HEADER_SIZE + count * ENTRY_SIZE;
  if (head_size < end) return FIMG_SHORT_TABLE;

  reserve(parser, count);
  for (i = 0; i < count; i++) {
    const uint8_t *entry = head + HEADER_SIZE + i * ENTRY_SIZE;
    enum fimg_status status = parse_entry(entry, file_size, &parser->sections[i]);
    if (status != FIMG_OK) return status;
  }

  table->sections = parser->sections;
  table->count = count;
  table->end = end;
  return FIMG_OK;
}
