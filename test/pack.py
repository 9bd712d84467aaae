"""Makes an image, as FORMAT.md describes: python3 pack.py NAME=CONTENTS... > IMAGE"""
import hashlib
import struct
import sys


def head(rows):
    """Returns a header and a table. Each row is a name, an offset, a size and a digest."""
    header = struct.pack("<8sHH", b"FLEETIMG", 1, len(rows))
    return header + b"".join(struct.pack("<32sQQ32s", *row) for row in rows)


def image(sections):
    """Returns an image. Each section is a name and its contents, as text."""
    rows, body = [], bytearray()
    for name, text in sections:
        contents = text.encode()
        offset = 12 + 80 * len(sections) + len(body)
        rows.append((name.encode(), offset, len(contents), hashlib.sha256(contents).digest()))
        body += contents
    return head(rows) + body


if __name__ == "__main__":
    sys.stdout.buffer.write(image([word.split("=", 1) for word in sys.argv[1:]]))
