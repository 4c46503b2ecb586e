// Just which bytes `wrap` has to give for a message, and when it has to fail. None of this is
// compiled.
part of framing

// Whether these are the very frames that `wrap` has to give, which is more than `carries` asks.
pub spec fn Format.is_wrapping(self, wire: [u8], payload: [u8], options: WrapOptions) -> Bool {
  @are_full_parts(wire, payload, options, true)
}

// Like `are_parts`, but each part before the last is as full as it may be, the last is what's left
// once that fits, and each header is as short as it can be, with the other bits of the one that was
// given.
spec fn Format.are_full_parts(
  self,
  wire: [u8],
  payload: [u8],
  options: WrapOptions,
  is_whole: Bool,
) -> Bool {
  decreases wire.size

  end = @extent(wire)
  if wire.size < end { return wire.size == 0 and payload.size == 0 and not is_whole }
  header = wire[..end]
  rest = wire[end..]
  is_last = is_whole and payload.size <= @part_size(options)
  size = if is_last { payload.size } else { @part_size(options) }
  @announced_size(header) == size
    and @marks_last_part(header) == is_last
    and @has_other_bits(header, options.header)
    and @is_shortest(header)
    and size <= min(rest.size, payload.size)
    and rest[..size] == payload[..size]
    and if is_last {
      size == rest.size
    } else {
      @are_full_parts(rest[size..], payload[size..], options, is_whole)
    }
}

// The most payload that `wrap` may put in a frame.
pub spec fn Format.part_size(self, options: WrapOptions) -> Int {
  min(Int(@max_frame_payload()), options.max_part_size)
}

// Whether this is the very header to send for a frame, with the other bits of the one that's given.
spec fn Format.is_header_for(self, header: [u8], frame: Frame, given: [u8]) -> Bool {
  @announced_size(header) == frame.payload_size
    and @marks_last_part(header) == (frame.is_last or @flag is :absent)
    and @has_other_bits(header, given)
    and @is_shortest(header)
}

// Whether no header that announces the same payload has a narrower length.
pub spec fn Format.is_shortest(self, header: [u8]) -> Bool {
  opaque

  every other: Stream {
    if @announced_size(other.bytes) == @announced_size(header) { header.size <= other.bytes.size }
  }
}

// Whether a header is the given bytes and then zeros, but for its length and its bit for parts.
pub spec fn Format.has_other_bits(self, header: [u8], given: [u8]) -> Bool {
  opaque

  @is_header(header) and every at in 0..@header_size {
    (@stated_byte(header, at) & @other_bits(at)) == (@stated_byte(given, at) & @other_bits(at))
  }
}

// A mask of the bits in this byte of a header that are neither the length nor the bit for parts.
spec fn Format.other_bits(self, at: Int) -> u8 {
  if @length_at <= at < @length_at + @narrowest { return 0 }
  if @flag is :in_byte(byte, bit) and byte == at { all_but(bit) } else { 0xff }
}

spec fn all_but(bit: BitInByte) -> u8 { u8(0xff - (1 << bit)) }

// Whether these bytes, filled out with zeros, are a header.
spec fn Format.starts_header(self, given: [u8]) -> Bool {
  not @is_malformed(given) and given.size <= @extent(given)
}

pub spec fn Format.cannot_wrap(self, payload: [u8], options: WrapOptions) -> Bool {
  not @starts_header(options.header)
    or (@flag is :absent
      and (payload.size > @max_frame_payload() or payload.size > options.max_part_size))
}

// Whether this is the right error for a message that can't be wrapped with these options.
pub spec fn Format.explains(self, error: WrapError, options: WrapOptions) -> Bool {
  match error {
    :malformed_length => @is_malformed(options.header)
    :header_too_long => not @is_malformed(options.header) and not @starts_header(options.header)
    :payload_too_long(most) => @starts_header(options.header) and most == @part_size(options)
  }
}
