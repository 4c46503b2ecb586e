// What a whole stream means, with no chunks or buffers. The package's claims are written in these
// terms, and none of this is compiled.
part of framing

// An event, or how the stream stands at its end. A stream's outcomes are its events and one `end`.
pub spec type Outcome =
  | message([u8], [u8])   // The header and the payload.
  | too_large([u8], Int)  // The header and the size so far.
  | bad_length([u8])
  | end(Int, Bool)  // How many bytes are needed, and whether this is a clean end.

// What the earlier parts of a message have come to.
spec type SoFar = nothing | joined([u8]) | dropped

pub spec fn read_stream(format: Format, limit: Int, stream: [u8]) -> [Outcome] {
  read_frames(format, limit, :nothing, stream)
}

// Reads a stream that starts with a header.
spec fn read_frames(format: Format, limit: Int, so_far: SoFar, stream: [u8]) -> [Outcome] {
  decreases (stream.size, 0)

  if stream.size < format.header_size {
    return [:end(format.header_size - stream.size, stream.size == 0 and so_far is :nothing)]
  }

  header = stream[..format.header_size]
  rest = stream[format.header_size..]
  size = format.announced_size(header)
  if size < 0 { return [:bad_length(header), :end(0, false)] }

  is_last = format.marks_last_part(header)
  if extended(so_far, []) is :joined(payload) and payload.size + size > limit {
    [Outcome.too_large(header, payload.size + size)]
      + read_payload(format, limit, :dropped, header, size, is_last, rest)
  } else {
    read_payload(format, limit, extended(so_far, []), header, size, is_last, rest)
  }
}

// Reads a stream that starts with the last `size` bytes of a frame.
spec fn read_payload(
  format: Format,
  limit: Int,
  so_far: SoFar,
  header: [u8],
  size: Int,
  is_last: Bool,
  stream: [u8],
) -> [Outcome] {
  require size >= 0
  decreases (stream.size, 1)

  if stream.size < size { return [:end(size - stream.size, false)] }
  after = extended(so_far, stream[..size])
  rest = stream[size..]
  if not is_last { return read_frames(format, limit, after, rest) }

  later = read_frames(format, limit, :nothing, rest)
  if after is :joined(payload) { [Outcome.message(header, payload)] + later } else { later }
}

// The size of a header's payload. It's negative if the length is too small to count the header.
spec fn Format.announced_size(self, header: [u8]) -> Int {
  opaque

  require header.size == @header_size

  number = number_in(header[@length_at..@length_at + @length_size], @byte_order)
  length = if @flag is :in_length(place) { without_bit(number, place) } else { number }
  length - @overhead
}

spec fn Format.marks_last_part(self, header: [u8]) -> Bool {
  opaque

  require header.size == @header_size

  is_set = match @flag {
    :absent => return true
    :in_length(place) =>
      has_bit(number_in(header[@length_at..@length_at + @length_size], @byte_order), place)
    :in_byte(at, bit) => has_bit(header[at], bit)
  }

  if @flag_means is :last_part { is_set } else { not is_set }
}

spec fn number_in(field: [u8], order: ByteOrder) -> Int {
  match order {
    :big_endian => big_endian(field)
    :little_endian => little_endian(field)
  }
}

spec fn has_bit(number: Int, place: BitInLength) -> Bool { number / (1 << place) % 2 == 1 }

spec fn without_bit(number: Int, place: BitInLength) -> Int {
  number / (2 << place) * (1 << place) + number % (1 << place)
}

spec fn extended(so_far: SoFar, bytes: [u8]) -> SoFar {
  match so_far {
    :nothing => :joined(bytes)
    :joined(payload) => :joined(payload + bytes)
    :dropped => :dropped
  }
}

// What a decoder has yet to report, if this is the rest of its stream.
pub spec fn Decoder.future(self, stream: [u8]) -> [Outcome] {
  so_far: SoFar = match @joiner.progress {
    :between_messages => :nothing
    :joining => :joined(@joiner.payload)
    :skipping => :dropped
  }

  match @phase {
    :in_header => read_frames(@format, @joiner.limit, so_far, @header + stream)
    :in_payload(rest) => read_payload(
      @format,
      @joiner.limit,
      so_far,
      @header,
      Int(rest.payload_size),
      rest.is_last,
      stream,
    )
    :broken => [:end(0, false)]
  }
}

// Whether these bytes give these events, and leave `after` to report the rest, whatever follows.
pub spec fn Decoder.reads(self, bytes: [u8], events: [Outcome], after: Decoder) -> Bool {
  opaque

  every later: Stream {
    @future(bytes + later.bytes) == events + after.future(later.bytes)
  }
}

// An `every` over `[u8]` only covers what fits in a machine, which two chunks together may not.
spec data Stream { bytes: [u8] }

pub spec fn outcome(event: Event) -> Outcome {
  match event {
    :message(message) => :message(message.header, message.payload)
    :too_large(skipped) => :too_large(skipped.header, Int(skipped.min_size))
    :bad_length(header) => :bad_length(header)
  }
}

pub spec fn outcomes(events: [Event]) -> [Outcome] { events.map(event => outcome(event)) }

pub spec fn has_no_event(all: [Outcome]) -> Bool { all is [:end(_, _)] }

pub spec fn outcome_if_any(event: Event?) -> [Outcome] {
  if event is some(found) { [outcome(found)] } else { [] }
}

// Whether these bytes are all the frames of one message, split in any way, and nothing else.
pub spec fn Format.carries(self, wire: [u8], payload: [u8]) -> Bool {
  @are_parts(wire, payload, true)
}

// Whether these bytes are frames that have this payload between them. If `is_whole`, the last one
// ends the message, and otherwise none does.
spec fn Format.are_parts(self, wire: [u8], payload: [u8], is_whole: Bool) -> Bool {
  decreases wire.size

  if wire.size < @header_size { return wire.size == 0 and payload.size == 0 and not is_whole }
  header = wire[..@header_size]
  rest = wire[@header_size..]
  size = @announced_size(header)
  if not (0 <= size <= min(rest.size, payload.size) and rest[..size] == payload[..size]) {
    return false
  }

  if @marks_last_part(header) {
    return is_whole and size == rest.size and size == payload.size
  }

  @are_parts(rest[size..], payload[size..], is_whole)
}

// Whether these are the very frames that `wrap` has to give, which is more than `carries` asks.
pub spec fn Format.is_wrapping(self, wire: [u8], payload: [u8], options: WrapOptions) -> Bool {
  @are_full_parts(wire, payload, options, true)
}

// Like `are_parts`, but each part before the last is as full as it may be, the last is what's left
// once that fits, and all of them have the other bits of the header that was given.
spec fn Format.are_full_parts(
  self,
  wire: [u8],
  payload: [u8],
  options: WrapOptions,
  is_whole: Bool,
) -> Bool {
  decreases wire.size

  if wire.size < @header_size { return wire.size == 0 and payload.size == 0 and not is_whole }
  header = wire[..@header_size]
  rest = wire[@header_size..]
  is_last = is_whole and payload.size <= @part_size(options)
  size = if is_last { payload.size } else { @part_size(options) }
  @announced_size(header) == size
    and @marks_last_part(header) == is_last
    and @has_other_bits(header, options.header)
    and size <= min(rest.size, payload.size)
    and rest[..size] == payload[..size]
    and if is_last {
      size == rest.size
    } else {
      @are_full_parts(rest[size..], payload[size..], options, is_whole)
    }
}

// The most payload that `wrap` may put in a frame.
pub spec fn Format.part_size(self, options: WrapOptions) -> Int {
  min(Int(@max_frame_payload()), options.max_part_size)
}

// Whether a header is the given bytes and then zeros, but for its length and its bit for parts.
pub spec fn Format.has_other_bits(self, header: [u8], given: [u8]) -> Bool {
  opaque

  header.size == @header_size and every at in 0..@header_size {
    (header[at] & @other_bits(at)) == ((given.get(at) else 0) & @other_bits(at))
  }
}

// A mask of the bits in this byte of a header that are neither the length nor the bit for parts.
spec fn Format.other_bits(self, at: Int) -> u8 {
  if @length_at <= at < @length_at + @length_size { return 0 }
  if @flag is :in_byte(byte, bit) and byte == at { all_but(bit) } else { 0xff }
}

spec fn all_but(bit: BitInByte) -> u8 { u8(0xff - (1 << bit)) }

pub spec fn Format.cannot_wrap(self, payload: [u8], options: WrapOptions) -> Bool {
  options.header.size > @header_size
    or (@flag is :absent
      and (payload.size > @max_frame_payload() or payload.size > options.max_part_size))
}

// Whether this is the right error for a message that can't be wrapped with these options.
pub spec fn Format.explains(self, error: WrapError, options: WrapOptions) -> Bool {
  match error {
    :malformed_length => @length_form is not :fixed and @measure_length(options.header).is_malformed
    :header_too_long => options.header.size > @header_size
    :payload_too_long(most) => options.header.size <= @header_size and most == @part_size(options)
  }
}
