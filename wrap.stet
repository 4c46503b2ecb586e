// Turning an outgoing message into frames.
part of framing

pub type PartSize = Int where it >= 1

pub data WrapOptions {
  // The header's first bytes, for other fields such as a message's type. The rest are zeros, and
  // the length and the bit for continued parts are written over both. Every part gets them. A
  // length that varies is replaced whatever its width, so you can pass the header of a message you
  // relay.
  header: [u8] = [],
  // The most payload to put in one frame. If it's left out, that's all that the length can count.
  max_part_size: PartSize = Int.max_value(),
}

pub type WrapError =
  // The format has no bit for continued parts. This holds the most that would fit in one frame.
  | payload_too_long(Int)
  | header_too_long
  | malformed_length  // In the bytes that were given for the header.

WrapError is Shown {
  fn text(self) -> Text {
    match self {
      :payload_too_long(most) => "the message is longer than the {most} bytes that fit in a frame"
      :header_too_long => "the bytes that were given for the header don't fit in it"
      :malformed_length => "the bytes that were given for the header have a malformed length"
    }
  }
}

// Returns the bytes to send for a message, in several parts if it doesn't fit in one frame.
pub fn Format.wrap(self, payload: [u8], options: WrapOptions = WrapOptions {}) -> List<u8>
    fails WrapError {
  claim fails == @cannot_wrap(payload, options)
  claim if succeeds {
    @carries(result, payload) and @is_wrapping(result, payload, options)
  }

  claim if fails error { @explains(error, options) }

  var wire = List<u8>()
  @wrap_into(edit wire, payload, options)
  wire
}

// Appends the bytes to send for a message. If it fails, it appends nothing.
pub fn Format.wrap_into(
  self,
  edit wire: List<u8>,
  payload: [u8],
  options: WrapOptions = WrapOptions {},
) fails WrapError {
  claim fails == @cannot_wrap(payload, options)
  claim if fails {
    wire == old wire
  } else {
    (old wire).is_prefix_of(wire)
      and @carries(wire[old wire.size..], payload)
      and @is_wrapping(wire[old wire.size..], payload, options)
  }

  claim if fails error { @explains(error, options) }

  if @length_form is not :fixed and @measure_length(options.header).is_malformed {
    fail :malformed_length
  }

  if options.header.size > @measure_header(options.header) { fail :header_too_long }
  part_size = Int(min(@max_frame_payload(), u64(options.max_part_size)))
  if payload.size > part_size and @flag is :absent { fail :payload_too_long(part_size) }

  wire.reserve(@widest_header_size + payload.size)
  var at = 0
  while payload.size - at > part_size {
    // What has been appended so far is the start of this message, with more parts to come.
    invariant @are_full_parts(wire[old wire.size..], payload[..at], options, false)

    spec written = wire[old wire.size..]
    @append_frame(edit wire, options, payload[at..at + part_size], false)
    proof parts_join(
      self,
      wire[old wire.size..],
      payload[..at + part_size],
      options,
      written.size,
      at,
      false,
    )
    at += part_size
  }

  spec written = wire[old wire.size..]
  @append_frame(edit wire, options, payload[at..], true)
  proof parts_join(self, wire[old wire.size..], payload, options, written.size, at, true)
  proof wrapping_carries(self, wire[old wire.size..], payload, options)
}

inline fn Format.append_frame(
  self,
  edit wire: List<u8>,
  options: WrapOptions,
  payload: [u8],
  is_last: Bool,
) {
  proved require @starts_header(options.header)
  require payload.size <= @max_frame_payload()
  require is_last or @flag is not :absent
  proved require if is_last {
    payload.size <= @part_size(options)
  } else {
    payload.size == @part_size(options)
  }

  claim (old wire).is_prefix_of(wire)
    and @are_full_parts(wire[old wire.size..], payload, options, is_last)

  frame = Frame { payload_size: u64(payload.size), is_last }
  if @length_form is :fixed {
    start = wire.size
    if not options.header.is_empty() { wire.extend(options.header) }
    wire.grow_by(@header_size - options.header.size, 0)
    @write_fixed_header(edit wire[start..], frame)
  } else {
    @append_varying_header(edit wire, options.header, frame)
  }

  spec header = wire[old wire.size..]
  wire.extend(payload)
  proof extent_is_kept(self, header, wire[old wire.size..])
}
