// Turning incoming chunks into messages.
part of framing

pub data Message {
  header: List<u8>,  // As it arrived, for other fields such as the message's type.
  payload: List<u8>,
}

// A message that's over the limit. It's reported as soon as a header shows that.
pub data TooLarge {
  header: List<u8>,
  size: i128,  // The size of its payload.
}

pub type Event =
  | message(Message)
  | too_large(TooLarge)  // The decoder skips this message, and carries on with the next.
  // This header's length is less than the header bytes that it has to count. Nothing says where the
  // next frame starts, so the decoder ignores the rest of the stream. Close the connection.
  | bad_length(List<u8>)

// Why a stream didn't end cleanly.
pub type EndError = cut_short | bad_length

EndError is Shown {
  fn text(self) -> Text {
    match self {
      :cut_short => "the stream ended in the middle of a message"
      :bad_length => "the stream had a length too small to count its own header"
    }
  }
}

type Phase =
  | in_header
  | in_payload(u64)  // It holds how many of the frame's bytes are still to come.
  | broken

// Reads one stream.
pub type Decoder {
  format: Format,
  pub readonly max_message_size: Size,
  phase: Phase = :in_header,
  is_skipping: Bool = false,
  header: List<u8> = [],   // As much of the current frame's header as has arrived.
  payload: List<u8> = [],  // As much of the current message as has arrived.
}
  claim @header.size <= @format.header_size and @payload.size <= @max_message_size
  claim if @is_skipping { @payload.is_empty() }
  claim match @phase {
    :in_header => @header.size < @format.header_size
    :in_payload(left) => @header.size == @format.header_size
      and left > 0
      and (@is_skipping or @payload.size + left <= @max_message_size)
    :broken => true
  }

// The limit is on a message's payload. It has no default, since it's how much memory you let the
// peer take.
pub fn Decoder.new(format: Format, max_message_size: Size) -> Decoder {
  Decoder { format, max_message_size }
}

// Reads all of a chunk, and returns what it completed, in order.
pub fn Decoder.feed(edit self, chunk: [u8]) -> List<Event> {
  var events = List<Event>(), at = 0
  while at < chunk.size {
    (used, event) = @feed_until_event(chunk[at..])
    if event is some(found) { events.push(found) }
    at += used
  }

  events
}

// Reads a chunk as far as the first event, and returns that with the number of bytes that it used.
// If there's no event, it used them all. The others are still yours, to pass in again later or to
// hand to another protocol.
pub fn Decoder.feed_until_event(edit self, chunk: [u8]) -> (Size, Event?) {
  var at = 0
  while at < chunk.size {
    if @phase is :broken { break }
    count = Int(min(@needed(), u64(chunk.size - at)))
    event = @accept(chunk[at..at + count])
    at += count
    if event is not none { return (at, event) }
  }

  (chunk.size, none)
}

// How many more bytes complete the header or the frame that's being read. It's safe to wait for
// that many, since they all belong to one message. It's 0 only after a `bad_length`.
//
// The peer chooses this number, so don't allocate a buffer of its size.
pub fn Decoder.needed(self) -> u64 {
  match @phase {
    :in_header => u64(@format.header_size - @header.size)
    :in_payload(left) => left
    :broken => 0
  }
}

// How many bytes of the stream it's holding. That's never more than the limit plus one header.
pub fn Decoder.buffered(self) -> Int { @header.size + @payload.size }

// Call this when the stream ends. It fails unless that was between two messages.
pub fn Decoder.finish(self) fails EndError {
  if @phase is :broken { fail :bad_length }
  if not @header.is_empty() { fail :cut_short }
}

// Takes in some or all of the bytes that are needed.
fn Decoder.accept(edit self, bytes: [u8]) -> Event? {
  require 0 < bytes.size <= @needed()

  if @phase is :in_payload(left) { @accept_payload(bytes, left) } else { @accept_header(bytes) }
}

fn Decoder.accept_header(edit self, bytes: [u8]) -> Event? {
  @header.extend(bytes)
  if @header.size < @format.header_size { return none }
  size = @format.payload_size(@header) else {
    @phase = :broken
    return :bad_length(@header.take())
  }

  if size == 0 { return @end_frame() }
  @phase = :in_payload(size)
  if size <= u64(@max_message_size) { return none }

  @is_skipping = true
  :too_large(TooLarge { header: @header, size })
}

fn Decoder.accept_payload(edit self, bytes: [u8], left: u64) -> Event? {
  if not @is_skipping {
    extend_within(edit @payload, bytes, @payload.size + Int(left))
  }

  if u64(bytes.size) == left { return @end_frame() }

  @phase = :in_payload(left - u64(bytes.size))
  none
}

fn Decoder.end_frame(edit self) -> Event? {
  @phase = :in_header
  if not replace(edit @is_skipping, false) {
    return :message(Message { header: @header.take(), payload: @payload.take() })
  }

  @header.clear()
  none
}

// Appends bytes to a buffer that will never hold more than `most`. Its memory doubles as bytes
// arrive, so a header alone can't make it large, but stops at `most`, which `extend` would pass.
fn extend_within(edit buffer: List<u8>, bytes: [u8], most: Size) {
  capacity = min(1 << u64(buffer.size + bytes.size).bit_width(), most)
  buffer.reserve_exact(capacity - buffer.size)
  buffer.extend(bytes)
}
