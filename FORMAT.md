# The image container
An image is a header, a section table, and the sections' contents. Numbers are unsigned and little-endian.

## Header, 12 bytes
| At | Size | Field |
|-|-|-|
| 0 | 8 | `FLEETIMG` |
| 8 | 2 | The version, which is 1 |
| 10 | 2 | The number of sections, which may be 0 |

## Section table
It follows the header, and has 80 bytes for each section, in any order.

| At | Size | Field |
|-|-|-|
| 0 | 32 | The name: 1 to 31 printable ASCII characters, and then zero bytes. Case matters, and no two sections share a name |
| 32 | 8 | The offset of the contents, from the start of the file |
| 40 | 8 | Their size, which may be 0 |
| 48 | 32 | Their SHA-256 digest |

## Contents
Every section lies inside the file. The sections may be in any order, but no byte belongs to two of them, or to one of them and the header or the table. Any byte that belongs to nothing is padding, and is zero. There may be any amount of it, between the sections or at the end.
