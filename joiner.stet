// Joining the parts of one message, within the size limit.
part of framing

type Progress = between_messages | joining | skipping

type Joiner {
  limit: Size,
  progress: Progress = :between_messages,
  payload: List<u8> = [],

  // How many bytes are reserved for the payload, unless that's empty. A copy may have fewer.
  room: Size = 0,

  // The size of a message that a lower limit has dropped, until the next header reports it. As a
  // case of `Progress`, it would slow down every message.
  unreported: Size? = none,
} where payload.size <= limit
  claim @progress is :joining or @payload.is_empty()
  claim @progress is :skipping or @unreported is none

// Whether this many more bytes would take the message over the limit. That happens only once.
fn Joiner.would_overflow(self, more: u64) -> Bool {
  @progress is not :skipping and more > u64(@limit - @payload.size)
}

// If this part takes its message over the limit, drops the message and returns its size so far. It
// also returns that for a message that's `unreported`.
fn Joiner.start_part(edit self, size: u64) -> i128? {
  claim not @would_overflow(size)

  if @progress is :skipping { return i128(try @unreported.take()) + i128(size) }
  if @would_overflow(size) {
    @progress = :skipping
    return i128(@payload.take().size) + i128(size)
  }

  if @progress is :between_messages { @progress = :joining }
  none
}

// Drops the message if what has arrived of it is over the new limit.
fn Joiner.set_limit(edit self, limit: Size) {
  if @payload.size > limit {
    @progress = :skipping
    @unreported = @payload.take().size
  }

  @limit = limit
}

// Frees any room that's over the limit.
fn Joiner.trim(edit self) {
  claim @payload.size == old @payload.size

  if @payload.is_empty() or @room <= @limit { return }

  // Trimming copies the payload. Stopping halfway leaves space for both more bytes and a still
  // lower limit, so that a limit that's set after every read doesn't copy it every time.
  @room = (@payload.size + @limit) / 2
  untrimmed = @payload.take()
  @payload.reserve_exact(@room)
  @payload.extend(untrimmed)
}

// Adds the first bytes of `rest`, which is what's still to come of a part.
fn Joiner.add(edit self, bytes: [u8], rest: Frame) {
  require 0 < bytes.size <= rest.payload_size, not @would_overflow(rest.payload_size)

  claim not @would_overflow(rest.payload_size - u64(bytes.size))

  if @progress is not :joining { return }
  if not @payload.is_empty() and bytes.size <= @room - @payload.size {
    @payload.reserve_exact(@room - @payload.size)  // Without this, a copy's list would double.
    @payload.extend(bytes)
    return
  }

  most = if rest.is_last { @payload.size + Int(rest.payload_size) } else { @limit }
  @room = extend_within(edit @payload, bytes, most)
}

// Returns the message's payload, or none if it was skipped.
fn Joiner.end_message(edit self) -> List<u8>? {
  if replace(edit @progress, :between_messages) is not :skipping { return @payload.take() }
  @unreported = none  // A bad length may have come in place of the header that would report it.
  none
}

// Appends bytes to a buffer that will never hold more than `most`. Its memory doubles as bytes
// arrive, so a header alone can't make it large, but stops at `most`, which `extend` would pass.
// Returns how many bytes it then has room for.
fn extend_within(edit buffer: List<u8>, bytes: [u8], most: Size) -> Size {
  require 0 < bytes.size <= most - buffer.size

  claim buffer.size == old buffer.size + bytes.size

  // Most headers and payloads arrive whole, and a copy is quicker than reserving and appending.
  if bytes.size == most {
    buffer = copy bytes
    return most
  }

  room = capacity_for(buffer.size + bytes.size, most)
  buffer.reserve_exact(room - buffer.size)
  buffer.extend(bytes)
  room
}

fn capacity_for(size: Size, most: Size) -> Size {
  require 0 < size <= most

  claim size <= result <= min(2 * size, most)

  min(1 << u64(size).bit_width(), most)
}
