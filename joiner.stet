// Joining the parts of one message, within the size limit.
//
// A message goes over the limit when a part starts or when the limit is lowered. Either way,
// `drop_message` frees it and leaves a report due, which is made as soon as a header is whole.
part of framing

type Progress = between_messages | joining | skipping

type Joiner {
  limit: Size,
  progress: Progress = :between_messages,
  payload: Buffer = Buffer(),

  // How much had arrived of a message that has been dropped, until that's reported. As a case of
  // `Progress`, it would slow down every message.
  unreported: Size? = none,
} where payload.size() <= limit, progress is :joining or payload.size() == 0
  claim @progress is :skipping or @unreported is none

// Whether this many more bytes would take the message over a limit. That happens only once.
fn Joiner.would_overflow(self, more: u64, limit: Size) -> Bool {
  @progress is not :skipping and more > limit - @payload.size()
}

fn Joiner.start_part(edit self, size: u64) {
  claim not @would_overflow(size, @limit)

  if @would_overflow(size, @limit) {
    @drop_message()
  } else if @progress is not :skipping {
    @progress = :joining
  }
}

// Drops the message if it's over the new limit, with the bytes that are still to come of a part.
// Otherwise frees any spare capacity that is.
fn Joiner.set_limit(edit self, limit: Size, still_to_come: u64) {
  claim not @would_overflow(still_to_come, @limit)

  if @would_overflow(still_to_come, limit) { @drop_message() }
  @limit = limit
  @payload.trim(limit)  // This takes memory, so a message has to be dropped first.
}

fn Joiner.drop_message(edit self) {
  claim @progress is :skipping

  @progress = :skipping
  @unreported = @payload.discard()
}

// Returns the size to report for a dropped message, up to the end of the current part. It returns
// that once, and otherwise none.
fn Joiner.take_report(edit self, still_to_come: u64) -> i128? {
  claim @progress == old @progress and @payload.size() == old @payload.size()

  held = try @unreported
  @unreported = none
  i128(held) + i128(still_to_come)
}

// Adds the first bytes of `rest`, which is what's still to come of a part.
fn Joiner.add(edit self, bytes: [u8], rest: Frame) {
  require 0 < bytes.size <= rest.payload_size, not @would_overflow(rest.payload_size, @limit)

  claim not @would_overflow(rest.payload_size - u64(bytes.size), @limit)

  if @progress is not :joining { return }
  most = if rest.is_last { @payload.size() + Int(rest.payload_size) } else { @limit }
  @payload.add(bytes, most)
}

// Returns the event that a part's end completes. A report is only still due here if the part is
// empty, since any other is reported before its payload.
fn Joiner.end_part(edit self, take header: List<u8>, is_last: Bool) -> Event? {
  if @progress is :skipping {
    min_size = @take_report(0)
    if is_last { @progress = :between_messages }
    return :too_large(TooLarge { header, min_size: try min_size })
  }

  if not is_last { return none }
  @progress = :between_messages
  :message(Message { header, payload: @payload.take() })
}

// Forgets a message that can never be delivered, and any report of it that's still due.
fn Joiner.abandon_message(edit self) { self = Joiner { limit: @limit } }
