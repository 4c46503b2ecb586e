// Joining the parts of one message, within the size limit.
part of framing

type Progress = between_messages | joining | skipping

type Joiner {
  limit: Size,
  progress: Progress = :between_messages,
  payload: Buffer = Buffer(),

  // The size of a message that a lower limit has dropped, until the next header reports it. As a
  // case of `Progress`, it would slow down every message.
  unreported: Size? = none,
} where payload.size() <= limit
  claim @progress is :joining or @payload.size() == 0
  claim @progress is :skipping or @unreported is none

// Whether this many more bytes would take the message over the limit. That happens only once.
fn Joiner.would_overflow(self, more: u64) -> Bool {
  @progress is not :skipping and more > u64(@limit - @payload.size())
}

// If this part takes its message over the limit, drops the message and returns its size so far. It
// also returns that for a message that's `unreported`.
fn Joiner.start_part(edit self, size: u64) -> i128? {
  claim not @would_overflow(size)

  if @progress is :skipping { return i128(try @unreported.take()) + i128(size) }
  if @would_overflow(size) {
    @progress = :skipping
    return i128(@payload.discard()) + i128(size)
  }

  if @progress is :between_messages { @progress = :joining }
  none
}

// Drops the message if it's over the new limit, with the bytes that are still to come of a part.
// Otherwise frees any room that is.
fn Joiner.set_limit(edit self, limit: Size, still_to_come: u64) {
  if @payload.size() > limit
      or (@progress is :joining and still_to_come > limit - @payload.size()) {
    @progress = :skipping
    @unreported = @payload.discard()
  }

  @limit = limit
  @payload.trim(limit)  // This takes memory, so a message has to be dropped first.
}

// Adds the first bytes of `rest`, which is what's still to come of a part.
fn Joiner.add(edit self, bytes: [u8], rest: Frame) {
  require 0 < bytes.size <= rest.payload_size, not @would_overflow(rest.payload_size)

  claim not @would_overflow(rest.payload_size - u64(bytes.size))

  if @progress is not :joining { return }
  most = if rest.is_last { @payload.size() + Int(rest.payload_size) } else { @limit }
  @payload.add(bytes, most)
}

// Returns the message's payload, or none if it was skipped.
fn Joiner.end_message(edit self) -> List<u8>? {
  if @progress is :skipping {
    @abandon_message()
    return none
  }

  @progress = :between_messages
  @payload.take()
}

// Forgets a message that can never be delivered, and any report of it that's still due.
fn Joiner.abandon_message(edit self) { self = Joiner { limit: @limit } }
