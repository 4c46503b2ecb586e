// Turning incoming chunks into messages.
part of framing

pub data Message {
  header: List<u8>,  // As it arrived, for other fields such as the message's type.
  payload: List<u8>,
}

pub type Event =
  | message(Message)
  // This header's length is less than the header bytes that it has to count. Nothing says where the
  // next frame starts, so the decoder ignores the rest of the stream. Close the connection.
  | bad_length(List<u8>)

// Why a stream didn't end cleanly.
pub type EndError = cut_short | bad_length

EndError is Shown {
  fn text(self) -> Text {
    match self {
      :cut_short => "the stream ended in the middle of a message"
      :bad_length => "the stream had a length too small to count its own header"
    }
  }
}

type Phase =
  | in_header
  | in_payload(u64)  // It holds how many of the frame's bytes are still to come.
  | broken

// Reads one stream.
pub type Decoder {
  format: Format,
  phase: Phase = :in_header,
  header: List<u8> = [],   // As much of the current frame's header as has arrived.
  payload: List<u8> = [],  // As much of the current message as has arrived.
}
  claim match @phase {
    :in_header => @header.size < @format.header_size
    :in_payload(left) => @header.size == @format.header_size and left > 0
    :broken => true
  }

pub fn Decoder.new(format: Format) -> Decoder { Decoder { format } }

// Reads all of a chunk, and returns what it completed, in order.
pub fn Decoder.feed(edit self, chunk: [u8]) -> List<Event> {
  var events = List<Event>(), at = 0
  while at < chunk.size {
    (used, event) = @feed_until_event(chunk[at..])
    if event is some(found) { events.push(found) }
    at += used
  }

  events
}

// Reads a chunk as far as the first event, and returns that with the number of bytes that it used.
// If there's no event, it used them all. The others are still yours, to pass in again later or to
// hand to another protocol.
pub fn Decoder.feed_until_event(edit self, chunk: [u8]) -> (Size, Event?) {
  var at = 0
  while at < chunk.size {
    if @phase is :broken { break }
    count = Int(min(@needed(), u64(chunk.size - at)))
    event = @accept(chunk[at..at + count])
    at += count
    if event is not none { return (at, event) }
  }

  (chunk.size, none)
}

// How many more bytes complete the header or the frame that's being read. It's safe to wait for
// that many, since they all belong to one message. It's 0 only after a `bad_length`.
//
// The peer chooses this number, so don't allocate a buffer of its size.
pub fn Decoder.needed(self) -> u64 {
  match @phase {
    :in_header => u64(@format.header_size - @header.size)
    :in_payload(left) => left
    :broken => 0
  }
}

// Call this when the stream ends. It fails unless that was between two messages.
pub fn Decoder.finish(self) fails EndError {
  if @phase is :broken { fail :bad_length }
  if not @header.is_empty() { fail :cut_short }
}

// Takes in some or all of the bytes that are needed.
fn Decoder.accept(edit self, bytes: [u8]) -> Event? {
  require 0 < bytes.size <= @needed()

  var left: u64 = 0
  if @phase is :in_payload(before) {
    @payload.extend(bytes)
    left = before - u64(bytes.size)
  } else {
    @header.extend(bytes)
    if @header.size < @format.header_size { return none }
    left = @format.payload_size(@header) else {
      @phase = :broken
      return :bad_length(@header.take())
    }
  }

  if left > 0 {
    @phase = :in_payload(left)
    return none
  }

  @phase = :in_header
  :message(Message { header: @header.take(), payload: @payload.take() })
}
