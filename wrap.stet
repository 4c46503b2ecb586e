// Turning an outgoing message into frames.
part of framing

pub data WrapOptions {
  // The header's first bytes, for other fields such as a message's type. The rest are zeros, and
  // the length is written over both.
  header: [u8] = [],
}

pub type WrapError =
  | payload_too_long(u64)  // It holds the most that would fit.
  | header_too_long

WrapError is Shown {
  fn text(self) -> Text {
    match self {
      :payload_too_long(most) => "the message is longer than the {most} bytes that fit in a frame"
      :header_too_long => "the bytes that were given for the header don't fit in it"
    }
  }
}

// Returns the bytes to send for a message.
pub fn Format.wrap(self, payload: [u8], options: WrapOptions = WrapOptions {}) -> List<u8>
    fails WrapError {
  var wire = List<u8>()
  @wrap_into(edit wire, payload, options)
  wire
}

// Appends the bytes to send for a message. If it fails, it appends nothing.
pub fn Format.wrap_into(
  self,
  edit wire: List<u8>,
  payload: [u8],
  options: WrapOptions = WrapOptions {},
) fails WrapError {
  if options.header.size > @header_size { fail :header_too_long }
  room = @max_frame_payload()
  if u64(payload.size) > room { fail :payload_too_long(room) }

  start = wire.size
  wire.extend(options.header)
  wire.grow_by(@header_size - options.header.size, 0)
  @write_header(edit wire[start..], Frame { payload_size: u64(payload.size), is_last: true })
  wire.extend(payload)
}
