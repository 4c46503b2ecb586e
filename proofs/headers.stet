// Why a header of any layout is measured the same way however much of the stream has arrived.
part of framing

// How far `next_stop` says to read.
spec fn Format.stop(self, bytes: [u8]) -> Int {
  length_end = @length_at + @width(bytes)
  if @length_form is not :fixed and bytes.size < length_end { length_end } else { @extent(bytes) }
}

// More bytes don't change a header that's all there, and can't end another before its next stop.
// Unless they make it malformed, they can't shorten it either.
proof fn extent_is_kept(format: Format, bytes: [u8], longer: [u8]) {
  require bytes.is_prefix_of(longer)

  claim if format.extent(bytes) <= bytes.size {
    format.extent(longer) == format.extent(bytes)
      and format.is_malformed(longer) == format.is_malformed(bytes)
  } else {
    bytes.size < format.stop(bytes) <= format.extent(longer) and not format.is_malformed(bytes)
  }

  claim format.is_malformed(longer) or format.extent(bytes) <= format.extent(longer)

  if format.length_form is not :fixed { length_is_kept(format.varying(), bytes, longer) }
}

proof fn zeros_change_nothing(format: Format, bytes: [u8], count: Int) {
  require count >= 0

  spec filled = bytes + repeated_byte(0, count)
  claim format.extent(filled) == format.extent(bytes)
  claim format.is_malformed(filled) == format.is_malformed(bytes)
}
