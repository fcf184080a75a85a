// Reads a size, as every option writes it.

import settings { SizeBase }

// A kB is 1,000 bytes, and a KiB is 1,024.
pub fn parse(text: Str) -> Size? { Size.of(try SizeBase.decimal.parse_size(text)) }
