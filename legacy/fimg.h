/* Reads the header and the section table of a fleet image. FORMAT.md has the layout. */
#ifndef FIMG_H
#define FIMG_H

#include <stddef.h>
#include <stdint.h>

#define FIMG_NAME_SIZE 32
#define FIMG_DIGEST_SIZE 32

enum fimg_status {
  FIMG_OK,
  FIMG_NOT_AN_IMAGE,
  FIMG_SHORT_HEADER,
  FIMG_BAD_VERSION,
  FIMG_SHORT_TABLE,
  FIMG_BAD_NAME,
  FIMG_BAD_RANGE
};

struct fimg_section {
  char name[FIMG_NAME_SIZE]; /* Ends with a zero byte. */
  uint64_t offset;
  uint64_t size;
  uint8_t digest[FIMG_DIGEST_SIZE];
};

struct fimg_table {
  const struct fimg_section *sections; /* The parser's memory, good until its next call. */
  size_t count;
  size_t end; /* The offset of the first byte after the table. */
};

/* A parser keeps its buffer from one file to the next. It isn't safe to share between threads. */
struct fimg_parser;

/* Aborts if there's no memory. */
struct fimg_parser *fimg_new(void);
void fimg_free(struct fimg_parser *parser);

/*
 * Parses a file of file_size bytes. `head` is the start of it, as far as the end of the table at
 * least. `table` is set only if the result is FIMG_OK. A repeated name isn't noticed.
 *
 * Aborts if a name has no terminator, or if there's no memory.
 */
enum fimg_status fimg_parse(struct fimg_parser *parser, const uint8_t *head, size_t head_size,
                            uint64_t file_size, struct fimg_table *table);

#endif
