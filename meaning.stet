// What a whole stream means, with no chunks or buffers. The package's claims are written in these
// terms, and none of this is compiled.
part of framing

// An event, or how the stream stands at its end. A stream's outcomes are its events and one `end`.
pub spec type Outcome =
  | message([u8], [u8])   // The header and the payload.
  | too_large([u8], Int)  // The header and the size so far.
  | bad_length([u8])
  | end(Int, Bool)  // How many bytes are needed, and whether this is a clean end.

// What the earlier parts of a message have come to.
spec type SoFar =
  | nothing
  | joined([u8])
  | unreported(Int)  // A lower limit has dropped this many bytes, and no event has said so yet.
  | dropped

pub spec fn read_stream(format: Format, limit: Int, stream: [u8]) -> [Outcome] {
  read_frames(format, limit, :nothing, stream)
}

// Reads a stream that starts with a header.
spec fn read_frames(format: Format, limit: Int, so_far: SoFar, stream: [u8]) -> [Outcome] {
  decreases (stream.size, 0)

  claim result.last() is some(:end(_, _))

  end = format.extent(stream)
  if stream.size < end {
    return [:end(end - stream.size, stream.size == 0 and so_far is :nothing)]
  }

  header = stream[..end]
  rest = stream[end..]
  size = format.announced_size(header)
  if size < 0 { return [:bad_length(header), :end(0, false)] }

  is_last = format.marks_last_part(header)
  if size_to_report(so_far, size, limit) is some(total) {
    [Outcome.too_large(header, total)]
      + read_payload(format, limit, :dropped, header, size, is_last, rest)
  } else {
    read_payload(format, limit, extended(so_far, []), header, size, is_last, rest)
  }
}

// A message's size with `more` bytes, if those make it one to report as too large.
spec fn size_to_report(so_far: SoFar, more: Int, limit: Int) -> Int? {
  match extended(so_far, []) {
    :joined(payload) if payload.size + more > limit => payload.size + more
    :unreported(size) => size + more
    else => none
  }
}

// Reads a stream that starts with the last `size` bytes of a frame.
spec fn read_payload(
  format: Format,
  limit: Int,
  so_far: SoFar,
  header: [u8],
  size: Int,
  is_last: Bool,
  stream: [u8],
) -> [Outcome] {
  require size >= 0
  decreases (stream.size, 1)

  claim result.last() is some(:end(_, _))

  if stream.size < size { return [:end(size - stream.size, false)] }
  after = extended(so_far, stream[..size])
  rest = stream[size..]
  if not is_last { return read_frames(format, limit, after, rest) }

  later = read_frames(format, limit, :nothing, rest)
  if after is :joined(payload) { [Outcome.message(header, payload)] + later } else { later }
}

// The size of the header that these bytes start with. If they stop sooner, it's the least that it
// could be. If its length is malformed, it ends with the byte that shows that.
pub spec fn Format.extent(self, bytes: [u8]) -> Int {
  opaque

  claim 1 <= result <= @widest_header_size
  claim if @length_form is :fixed { result == @header_size }

  @width(bytes) + (if @is_malformed(bytes) { @length_at } else { @header_size - @narrowest })
}

pub spec fn Format.is_malformed(self, bytes: [u8]) -> Bool {
  @length_form is not :fixed and @varying().is_malformed(bytes)
}

// Whether these bytes are one whole header, whose length isn't malformed.
pub spec fn Format.is_header(self, bytes: [u8]) -> Bool {
  bytes.size == @extent(bytes) and not @is_malformed(bytes)
}

spec fn Format.width(self, bytes: [u8]) -> Int {
  if @length_form is :fixed { @narrowest } else { @varying().width(bytes) }
}

spec fn Format.varying(self) -> Varying {
  Varying { form: @length_form, at: @length_at, widest: @widest }
}

// A header's byte, by the position that it would have if the length were at its narrowest.
spec fn Format.stated_byte(self, bytes: [u8], at: Int) -> u8 {
  byte_at(bytes, if at < @length_at { at } else { at + @width(bytes) - @narrowest })
}

// The size of a header's payload. It's negative if the length is malformed, or too small to count
// the header.
pub spec fn Format.announced_size(self, header: [u8]) -> Int {
  opaque

  claim if result >= 0 { @is_header(header) }

  if not @is_header(header) { return -1 }
  if @length_form is not :fixed { return @varying().number(header) - @counted(@width(header)) }
  number = number_in(header[@length_at..@length_at + @narrowest], @byte_order)
  length = if @flag is :in_length(place) { without_bit(number, place) } else { number }
  length - @overhead
}

// How many of the header's bytes a length of this width counts.
spec fn Format.counted(self, width: Int) -> Int {
  @overhead + (if @counts_itself { width - @narrowest } else { 0 })
}

spec fn Format.marks_last_part(self, header: [u8]) -> Bool {
  opaque

  require @length_form is not :fixed or header.size == @header_size

  is_set = match @flag {
    :absent => return true
    :in_length(place) =>
      has_bit(number_in(header[@length_at..@length_at + @narrowest], @byte_order), place)
    :in_byte(at, bit) => has_bit(@stated_byte(header, at), bit)
  }

  if @flag_means is :last_part { is_set } else { not is_set }
}

// Whether this is what a header says of its frame, or none for a bad length.
spec fn Format.says(self, header: [u8], frame: Frame?) -> Bool {
  require header.size == @extent(header)

  if frame is some(found) {
    found.payload_size == @announced_size(header) and found.is_last == @marks_last_part(header)
  } else {
    @announced_size(header) < 0
  }
}

spec fn number_in(field: [u8], order: ByteOrder) -> Int {
  match order {
    :big_endian => big_endian(field)
    :little_endian => little_endian(field)
  }
}

spec fn has_bit(number: Int, place: BitInLength) -> Bool { number / (1 << place) % 2 == 1 }

spec fn without_bit(number: Int, place: BitInLength) -> Int {
  number / (2 << place) * (1 << place) + number % (1 << place)
}

spec fn extended(so_far: SoFar, bytes: [u8]) -> SoFar {
  match so_far {
    :nothing => :joined(bytes)
    :joined(payload) => :joined(payload + bytes)
    :unreported(_) | :dropped => so_far
  }
}

// An `every` over `[u8]` only covers what fits in a machine, which two chunks together may not.
spec data Stream { bytes: [u8] }

pub spec fn outcome(event: Event) -> Outcome {
  match event {
    :message(message) => :message(message.header, message.payload)
    :too_large(skipped) => :too_large(skipped.header, Int(skipped.min_size))
    :bad_length(header) => :bad_length(header)
  }
}

pub spec fn outcomes(events: [Event]) -> [Outcome] { events.map(event => outcome(event)) }

pub spec fn outcome_if_any(event: Event?) -> [Outcome] {
  if event is some(found) { [outcome(found)] } else { [] }
}

pub spec fn has_no_event(all: [Outcome]) -> Bool { all is [:end(_, _)] }

// Whether these bytes are all the frames of one message, split in any way, and nothing else.
pub spec fn Format.carries(self, wire: [u8], payload: [u8]) -> Bool {
  @are_parts(wire, payload, true)
}

// Whether these bytes are frames that have this payload between them. If `is_whole`, the last one
// ends the message, and otherwise none does.
spec fn Format.are_parts(self, wire: [u8], payload: [u8], is_whole: Bool) -> Bool {
  decreases wire.size

  end = @extent(wire)
  if wire.size < end { return wire.size == 0 and payload.size == 0 and not is_whole }
  header = wire[..end]
  rest = wire[end..]
  size = @announced_size(header)
  if not (0 <= size <= min(rest.size, payload.size) and rest[..size] == payload[..size]) {
    return false
  }

  if @marks_last_part(header) {
    return is_whole and size == rest.size and size == payload.size
  }

  @are_parts(rest[size..], payload[size..], is_whole)
}
