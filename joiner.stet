// Joining the parts of one message, within the size limit.
part of framing

type Progress =
  | between_messages
  | joining
  // A lower limit has dropped the message between two parts, and the next header will report it. It
  // holds the size of the parts so far.
  | unreported(Size)
  | skipping

type Joiner {
  limit: Size,
  progress: Progress = :between_messages,
  payload: List<u8> = [],
  room: Size = 0,  // How many bytes are reserved for the payload, unless that's empty.
}
  claim @payload.size <= @limit
  claim @progress is :joining or @payload.is_empty()

// Whether this many more bytes would take the message over the limit. That happens only once.
fn Joiner.would_overflow(self, more: u64) -> Bool {
  match @progress {
    :between_messages | :joining => more > u64(@limit - @payload.size)
    :unreported(_) => true
    :skipping => false
  }
}

// If this part takes its message over the limit, drops the message and returns its size so far.
fn Joiner.start_part(edit self, size: u64) -> i128? {
  if @would_overflow(size) {
    earlier = if @progress is :unreported(dropped) { dropped } else { @payload.take().size }
    @progress = :skipping
    return i128(earlier) + i128(size)
  }

  if @progress is :between_messages { @progress = :joining }
  none
}

// Drops the message if what has arrived of it is over the new limit, and frees any room that is.
fn Joiner.set_limit(edit self, limit: Size) {
  if @payload.size > limit { @progress = :unreported(@payload.take().size) }
  @limit = limit
  if @payload.is_empty() or @room <= limit { return }

  // Trimming copies the payload. Stopping halfway leaves space for both more bytes and a still
  // lower limit, so that a limit that's set after every read doesn't copy it every time.
  @room = (@payload.size + limit) / 2
  untrimmed = @payload.take()
  @payload.reserve_exact(@room)
  @payload.extend(untrimmed)
}

// Adds the first bytes of `rest`, which is what's still to come of a part.
fn Joiner.add(edit self, bytes: [u8], rest: Frame) {
  require 0 < bytes.size <= rest.payload_size, not @would_overflow(rest.payload_size)

  if @progress is not :joining { return }
  size = @payload.size + bytes.size
  if @payload.is_empty() or size > @room {
    most = if rest.is_last { @payload.size + Int(rest.payload_size) } else { @limit }
    @room = capacity_for(size, most)
  }

  extend_within(edit @payload, bytes, @room)
}

// Returns the message's payload, or none if it was skipped.
fn Joiner.end_message(edit self) -> List<u8>? {
  if replace(edit @progress, :between_messages) is :skipping { none } else { @payload.take() }
}

// Appends bytes to a buffer that will never hold more than `most`. Its memory doubles as bytes
// arrive, so a header alone can't make it large, but stops at `most`, which `extend` would pass.
fn extend_within(edit buffer: List<u8>, bytes: [u8], most: Size) {
  require 0 < bytes.size <= most - buffer.size

  // Most headers and payloads arrive whole, and a copy is quicker than reserving and appending.
  if bytes.size == most {
    buffer = copy bytes
    return
  }

  buffer.reserve_exact(capacity_for(buffer.size + bytes.size, most) - buffer.size)
  buffer.extend(bytes)
}

fn capacity_for(size: Size, most: Size) -> Size {
  require 0 < size <= most

  claim size <= result <= min(2 * size, most)

  min(1 << u64(size).bit_width(), most)
}
