// What a whole stream means, with no chunks or buffers. The package's claims are written in these
// terms, and none of this is compiled.
part of framing

// An event, or how the stream stands at its end. A stream's outcomes are its events and one `end`.
pub spec type Outcome =
  | message([u8], [u8])   // The header and the payload.
  | too_large([u8], Int)  // The header and the size so far.
  | bad_length([u8])
  | end(Int, Bool)  // How many bytes are needed, and whether this is a clean end.

// What the earlier parts of a message have come to.
spec type SoFar =
  | nothing
  | joined([u8])
  | unreported(Int)  // A lower limit has dropped this many bytes, and no event has said so yet.
  | dropped

pub spec fn read_stream(format: Format, limit: Int, stream: [u8]) -> [Outcome] {
  read_frames(format, limit, :nothing, stream)
}

// Reads a stream that starts with a header.
spec fn read_frames(format: Format, limit: Int, so_far: SoFar, stream: [u8]) -> [Outcome] {
  decreases (stream.size, 0)

  claim result.last() is some(:end(_, _))

  end = format.extent(stream)
  if stream.size < end {
    return [:end(end - stream.size, stream.size == 0 and so_far is :nothing)]
  }

  header = stream[..end]
  rest = stream[end..]
  size = format.announced_size(header)
  if size < 0 { return [:bad_length(header), :end(0, false)] }

  is_last = format.marks_last_part(header)
  if size_to_report(so_far, size, limit) is some(total) {
    [Outcome.too_large(header, total)]
      + read_payload(format, limit, :dropped, header, size, is_last, rest)
  } else {
    read_payload(format, limit, extended(so_far, []), header, size, is_last, rest)
  }
}

// A message's size with `more` bytes, if those make it one to report as too large.
spec fn size_to_report(so_far: SoFar, more: Int, limit: Int) -> Int? {
  match extended(so_far, []) {
    :joined(payload) if payload.size + more > limit => payload.size + more
    :unreported(size) => size + more
    else => none
  }
}

// Reads a stream that starts with the last `size` bytes of a frame.
spec fn read_payload(
  format: Format,
  limit: Int,
  so_far: SoFar,
  header: [u8],
  size: Int,
  is_last: Bool,
  stream: [u8],
) -> [Outcome] {
  require size >= 0
  decreases (stream.size, 1)

  claim result.last() is some(:end(_, _))

  if stream.size < size { return [:end(size - stream.size, false)] }
  after = extended(so_far, stream[..size])
  rest = stream[size..]
  if not is_last { return read_frames(format, limit, after, rest) }

  later = read_frames(format, limit, :nothing, rest)
  if after is :joined(payload) { [Outcome.message(header, payload)] + later } else { later }
}

// The size of the header that these bytes start with. If they stop sooner, it's the least that it
// could be. If its length is malformed, it ends with the byte that shows that.
pub spec fn Format.extent(self, bytes: [u8]) -> Int {
  opaque

  claim 1 <= result <= @widest_header_size
  claim if @length_form is :fixed { result == @header_size }

  @width(bytes) + (if @is_malformed(bytes) { @length_at } else { @header_size - @narrowest })
}

pub spec fn Format.is_malformed(self, bytes: [u8]) -> Bool {
  @length_form is not :fixed and @varying().is_malformed(bytes)
}

// Whether these bytes are one whole header, whose length isn't malformed.
pub spec fn Format.is_header(self, bytes: [u8]) -> Bool {
  bytes.size == @extent(bytes) and not @is_malformed(bytes)
}

spec fn Format.width(self, bytes: [u8]) -> Int {
  if @length_form is :fixed { @narrowest } else { @varying().width(bytes) }
}

spec fn Format.varying(self) -> Varying {
  Varying { form: @length_form, at: @length_at, widest: @widest }
}

// A header's byte, by the position that it would have if the length were at its narrowest.
spec fn Format.stated_byte(self, bytes: [u8], at: Int) -> u8 {
  byte_at(bytes, if at < @length_at { at } else { at + @width(bytes) - @narrowest })
}

// The size of a header's payload. It's negative if the length is malformed, or too small to count
// the header.
pub spec fn Format.announced_size(self, header: [u8]) -> Int {
  opaque

  claim if result >= 0 { @is_header(header) }

  if not @is_header(header) { return -1 }
  if @length_form is not :fixed { return @varying().number(header) - @counted(@width(header)) }
  number = number_in(header[@length_at..@length_at + @narrowest], @byte_order)
  length = if @flag is :in_length(place) { without_bit(number, place) } else { number }
  length - @overhead
}

// How many of the header's bytes a length of this width counts.
spec fn Format.counted(self, width: Int) -> Int {
  @overhead + (if @counts_itself { width - @narrowest } else { 0 })
}

spec fn Format.marks_last_part(self, header: [u8]) -> Bool {
  opaque

  require @length_form is not :fixed or header.size == @header_size

  is_set = match @flag {
    :absent => return true
    :in_length(place) =>
      has_bit(number_in(header[@length_at..@length_at + @narrowest], @byte_order), place)
    :in_byte(at, bit) => has_bit(@stated_byte(header, at), bit)
  }

  if @flag_means is :last_part { is_set } else { not is_set }
}

// Whether this is what a header says of its frame, or none for a bad length.
spec fn Format.says(self, header: [u8], frame: Frame?) -> Bool {
  require header.size == @extent(header)

  if frame is some(found) {
    found.payload_size == @announced_size(header) and found.is_last == @marks_last_part(header)
  } else {
    @announced_size(header) < 0
  }
}

spec fn number_in(field: [u8], order: ByteOrder) -> Int {
  match order {
    :big_endian => big_endian(field)
    :little_endian => little_endian(field)
  }
}

spec fn has_bit(number: Int, place: BitInLength) -> Bool { number / (1 << place) % 2 == 1 }

spec fn without_bit(number: Int, place: BitInLength) -> Int {
  number / (2 << place) * (1 << place) + number % (1 << place)
}

spec fn extended(so_far: SoFar, bytes: [u8]) -> SoFar {
  match so_far {
    :nothing => :joined(bytes)
    :joined(payload) => :joined(payload + bytes)
    :unreported(_) | :dropped => so_far
  }
}

// What a decoder has yet to report, if this is the rest of its stream.
pub spec fn Decoder.future(self, stream: [u8]) -> [Outcome] { @future_under(@joiner.limit, stream) }

// The same, if each header from here on were judged by this limit.
pub spec fn Decoder.future_under(self, limit: Int, stream: [u8]) -> [Outcome] {
  match @phase {
    :in_header => read_frames(@format, limit, @so_far(), @header + stream)
    :in_payload(rest) =>
      read_payload(@format, limit, @so_far(), @header, Int(rest.payload_size), rest.is_last, stream)
    :broken => [:end(0, false)]
  }
}

const highest_limit = 1 << 56

pub spec fn Decoder.unlimited_future(self, stream: [u8]) -> [Outcome] {
  @future_under(highest_limit, stream)
}

spec fn Decoder.so_far(self) -> SoFar {
  match @joiner.progress {
    :between_messages => :nothing
    :joining => :joined(@joiner.payload.bytes())
    :skipping => if @joiner.unreported is some(size) { :unreported(size) } else { :dropped }
  }
}

spec fn Buffer.bytes(self) -> [u8] {
  match self {
    :whole(list, _) => list
    :in_pieces(pieces) => all_bytes(pieces.list)
  }
}

spec fn all_bytes(pieces: [List<u8>]) -> [u8] {
  last = pieces.last() else return []
  all_bytes(pieces[..pieces.size - 1]) + last
}

// How much payload the headers so far have announced for the message that it's joining, if any.
pub spec fn Decoder.announced_so_far(self) -> Int {
  :joined(payload) = @so_far() else return 0
  payload.size + (if @phase is :in_payload(rest) { Int(rest.payload_size) } else { 0 })
}

// Whether these bytes give these events, and leave `after` to report the rest, whatever follows.
// If there's no event, nothing has been lost that a higher limit would deliver.
pub spec fn Decoder.reads(self, bytes: [u8], events: [Outcome], after: Decoder) -> Bool {
  opaque

  every later: Stream {
    @future(bytes + later.bytes) == events + after.future(later.bytes)
      and (events.size > 0
        or @unlimited_future(bytes + later.bytes) == after.unlimited_future(later.bytes))
  }
}

// No message is delivered that's over the limit in force, whatever that was when it began.
pub spec fn Decoder.allows(self, event: Event) -> Bool {
  if event is :message(message) { message.payload.size <= @max_message_size() } else { true }
}

// An `every` over `[u8]` only covers what fits in a machine, which two chunks together may not.
spec data Stream { bytes: [u8] }

pub spec fn outcome(event: Event) -> Outcome {
  match event {
    :message(message) => :message(message.header, message.payload)
    :too_large(skipped) => :too_large(skipped.header, Int(skipped.min_size))
    :bad_length(header) => :bad_length(header)
  }
}

pub spec fn outcomes(events: [Event]) -> [Outcome] { events.map(event => outcome(event)) }

pub spec fn has_no_event(all: [Outcome]) -> Bool { all is [:end(_, _)] }

pub spec fn outcome_if_any(event: Event?) -> [Outcome] {
  if event is some(found) { [outcome(found)] } else { [] }
}

// Whether these bytes are all the frames of one message, split in any way, and nothing else.
pub spec fn Format.carries(self, wire: [u8], payload: [u8]) -> Bool {
  @are_parts(wire, payload, true)
}

// Whether these bytes are frames that have this payload between them. If `is_whole`, the last one
// ends the message, and otherwise none does.
spec fn Format.are_parts(self, wire: [u8], payload: [u8], is_whole: Bool) -> Bool {
  decreases wire.size

  end = @extent(wire)
  if wire.size < end { return wire.size == 0 and payload.size == 0 and not is_whole }
  header = wire[..end]
  rest = wire[end..]
  size = @announced_size(header)
  if not (0 <= size <= min(rest.size, payload.size) and rest[..size] == payload[..size]) {
    return false
  }

  if @marks_last_part(header) {
    return is_whole and size == rest.size and size == payload.size
  }

  @are_parts(rest[size..], payload[size..], is_whole)
}

// Whether these are the very frames that `wrap` has to give, which is more than `carries` asks.
pub spec fn Format.is_wrapping(self, wire: [u8], payload: [u8], options: WrapOptions) -> Bool {
  @are_full_parts(wire, payload, options, true)
}

// Like `are_parts`, but each part before the last is as full as it may be, the last is what's left
// once that fits, and each header is as short as it can be, with the other bits of the one that was
// given.
spec fn Format.are_full_parts(
  self,
  wire: [u8],
  payload: [u8],
  options: WrapOptions,
  is_whole: Bool,
) -> Bool {
  decreases wire.size

  end = @extent(wire)
  if wire.size < end { return wire.size == 0 and payload.size == 0 and not is_whole }
  header = wire[..end]
  rest = wire[end..]
  is_last = is_whole and payload.size <= @part_size(options)
  size = if is_last { payload.size } else { @part_size(options) }
  @announced_size(header) == size
    and @marks_last_part(header) == is_last
    and @has_other_bits(header, options.header)
    and @is_shortest(header)
    and size <= min(rest.size, payload.size)
    and rest[..size] == payload[..size]
    and if is_last {
      size == rest.size
    } else {
      @are_full_parts(rest[size..], payload[size..], options, is_whole)
    }
}

// The most payload that `wrap` may put in a frame.
pub spec fn Format.part_size(self, options: WrapOptions) -> Int {
  min(Int(@max_frame_payload()), options.max_part_size)
}

// Whether this is the very header to send for a frame, with the other bits of the one that's given.
spec fn Format.is_header_for(self, header: [u8], frame: Frame, given: [u8]) -> Bool {
  @announced_size(header) == frame.payload_size
    and @marks_last_part(header) == (frame.is_last or @flag is :absent)
    and @has_other_bits(header, given)
    and @is_shortest(header)
}

// Whether no header that announces the same payload has a narrower length.
pub spec fn Format.is_shortest(self, header: [u8]) -> Bool {
  opaque

  every other: Stream {
    if @announced_size(other.bytes) == @announced_size(header) { header.size <= other.bytes.size }
  }
}

// Whether a header is the given bytes and then zeros, but for its length and its bit for parts.
pub spec fn Format.has_other_bits(self, header: [u8], given: [u8]) -> Bool {
  opaque

  @is_header(header) and every at in 0..@header_size {
    (@stated_byte(header, at) & @other_bits(at)) == (@stated_byte(given, at) & @other_bits(at))
  }
}

// A mask of the bits in this byte of a header that are neither the length nor the bit for parts.
spec fn Format.other_bits(self, at: Int) -> u8 {
  if @length_at <= at < @length_at + @narrowest { return 0 }
  if @flag is :in_byte(byte, bit) and byte == at { all_but(bit) } else { 0xff }
}

spec fn all_but(bit: BitInByte) -> u8 { u8(0xff - (1 << bit)) }

// Whether these bytes, filled out with zeros, are a header.
spec fn Format.starts_header(self, given: [u8]) -> Bool {
  not @is_malformed(given) and given.size <= @extent(given)
}

pub spec fn Format.cannot_wrap(self, payload: [u8], options: WrapOptions) -> Bool {
  not @starts_header(options.header)
    or (@flag is :absent
      and (payload.size > @max_frame_payload() or payload.size > options.max_part_size))
}

// Whether this is the right error for a message that can't be wrapped with these options.
pub spec fn Format.explains(self, error: WrapError, options: WrapOptions) -> Bool {
  match error {
    :malformed_length => @is_malformed(options.header)
    :header_too_long => not @is_malformed(options.header) and not @starts_header(options.header)
    :payload_too_long(most) => @starts_header(options.header) and most == @part_size(options)
  }
}
