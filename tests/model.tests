// Compares the package with a plain reader that has the whole stream at once, and reads a header
// one bit at a time. It's written from the documentation, and calls nothing of the package's.
import framing {
  BitMeaning, ByteOrder, Counts, Decoder, Event, Format, Layout, MoreBit, WrapOptions,
}
import ./events { is_clean, message, too_large }

type UpToTwo = Int where 0 <= it <= 2
type UpToSeven = Int where 0 <= it <= 7
type Limit = Int where 0 <= it <= 12
type ChunkSize = Int where 1 <= it <= 20

// The choices that make up a valid layout.
data Shape {
  before: UpToTwo,
  extra_width: UpToSeven,
  after: UpToTwo,
  byte_order: ByteOrder,
  counts: Counts,
  more_bit: (u8, UpToSeven, BitMeaning)?,
}

fn Shape.width(self) -> Int { 1 + @extra_width }
fn Shape.header_size(self) -> Int { @before + @width() + @after }

fn Shape.layout(self) -> Layout {
  Layout {
    length_at: @before,
    length_size: @width(),
    byte_order: @byte_order,
    counts: @counts,
    header_size: @header_size(),
    more_bit: @more_bit.map(((byte, bit, means)) => MoreBit {
      byte: byte % @header_size(),
      bit,
      means,
    }),
  }
}

// The size of a header's payload, which may be negative, and whether more parts follow.
fn plain_header(shape: Shape, header: [u8]) -> (i128, Bool) {
  more_bit = shape.layout().more_bit
  var length: i128 = 0
  for i in 0..shape.width() {
    byte = shape.before + (if shape.byte_order is :big_endian { i } else { shape.width() - 1 - i })
    for bit in reverse 0..8 {
      if more_bit is some(more) and more.byte == byte and more.bit == bit { continue }
      length = 2 * length + i128((header[byte] >> bit) & 1)
    }
  }

  counted = match shape.counts {
    :payload => 0
    :after_length => shape.after
    :from_length => shape.width() + shape.after
    :whole_frame => header.size
  }

  more = more_bit else return (length - counted, false)
  value = (header[more.byte] >> more.bit) & 1
  (length - counted, value == if more.means is :more_follow { 1 } else { 0 })
}

data Reading { events: List<Event>, needed: i128, is_clean: Bool }

fn plain_read(shape: Shape, limit: Int, stream: [u8]) -> Reading {
  var events = List<Event>(), at = 0, message_start = 0, total: i128 = 0, payload = List<u8>()
  while stream.size - at >= shape.header_size() {
    header = stream[at..at + shape.header_size()]
    at += header.size
    (size, has_more) = plain_header(shape, header)
    if size < 0 {
      events.push(:bad_length(header))
      return Reading { events, needed: 0, is_clean: false }
    }

    if total <= limit < total + size { events.push(too_large(header, total + size)) }
    total += size
    if size > stream.size - at {
      return Reading { events, needed: size - (stream.size - at), is_clean: false }
    }

    payload.extend(stream[at..at + Int(size)])
    at += Int(size)
    if has_more { continue }
    if total <= limit { events.push(message(header, payload)) }
    (message_start, total, payload) = (at, 0, [])
  }

  Reading {
    events,
    needed: at + shape.header_size() - stream.size,
    is_clean: message_start == stream.size,
  }
}

// Feeds a stream in chunks of these sizes, repeated, and compares everything after each one.
fn expect_agreement(shape: Shape, limit: Int, stream: [u8], sizes: [ChunkSize]) {
  var decoder = Decoder(Format(shape.layout()), limit), events = List<Event>(), at = 0, turn = 0
  while at < stream.size {
    size = if sizes.is_empty() { stream.size } else { sizes[turn % sizes.size] }
    chunk = stream[at..].first_items(size)
    events.append(decoder.feed(chunk))
    at += chunk.size
    turn += 1

    expect Reading { events, needed: decoder.needed(), is_clean: is_clean(decoder) }
      == plain_read(shape, limit, stream[..at])
    expect decoder.buffered() <= limit + shape.header_size()
  }
}

type Payload = List<u8> where it.size <= 16
data Outgoing { payload: Payload, header: [u8; 12], part_size: ChunkSize }
type Conversation = List<Outgoing> where it.size <= 6

fn wrapped(shape: Shape, outgoing: Outgoing) -> List<u8> {
  options = WrapOptions {
    header: outgoing.header[..shape.header_size()],
    max_part_size: if shape.more_bit is none { 16 } else { outgoing.part_size },
  }

  Format(shape.layout()).wrap(outgoing.payload, options)
}

test "the plain reader gets back what's wrapped" (shape: Shape, outgoing: Outgoing) {
  reading = plain_read(shape, 16, wrapped(shape, outgoing))
  expect reading.is_clean
  expect reading.events is [:message(found)] and found.payload == outgoing.payload
}

test "each part is as full as it may be, and keeps the header's other bits" (
  shape: Shape,
  outgoing: Outgoing,
) {
  more_bit = shape.layout().more_bit
  most = if more_bit is none { 16 } else { outgoing.part_size }
  wire = wrapped(shape, outgoing)
  var at = 0
  while at < wire.size {
    header = wire[at..at + shape.header_size()]
    (size, has_more) = plain_header(shape, header)
    expect if has_more { size == most } else { size <= most }
    for byte in 0..header.size {
      if shape.before <= byte < shape.before + shape.width() { continue }
      ignored = if more_bit is some(more) and more.byte == byte { u8(1) << more.bit } else { 0 }
      expect (header[byte] | ignored) == (outgoing.header[byte] | ignored)
    }

    at += header.size + Int(size)
  }
}

test "the decoder agrees on wrapped messages" (
  shape: Shape,
  limit: Limit,
  sent: Conversation,
  sizes: List<ChunkSize>,
) {
  expect_agreement(shape, limit, sent.flat_map(outgoing => wrapped(shape, outgoing)), sizes)
}

test "the decoder agrees on any bytes" (
  shape: Shape,
  limit: Limit,
  stream: List<u8>,
  sizes: List<ChunkSize>,
) {
  expect_agreement(shape, limit, stream, sizes)
}

test "every bit of every width is read as the plain reader does" {
  extra_width = each(0..8)
  byte_order = each(ByteOrder.all)
  for byte in 0..extra_width + 3 {
    for bit in 0..8 {
      shape = Shape {
        before: 1,
        extra_width,
        after: 1,
        byte_order,
        counts: :payload,
        more_bit: (u8(byte), bit, :more_follow),
      }

      for set_bit in 0..8 * shape.header_size() {
        var header = List.filled(shape.header_size(), u8(0))
        header[set_bit / 8] = u8(1) << (set_bit % 8)
        expect_agreement(shape, 0, header, [])
      }
    }
  }
}

test "reading just what's needed ends exactly at each message's end" (
  shape: Shape,
  limit: Limit,
  sent: Conversation,
) {
  var decoder = Decoder(Format(shape.layout()), limit)
  for outgoing in sent {
    wire = wrapped(shape, outgoing)
    var at = 0, events = List<Event>()
    while at < wire.size {
      needed = Int(decoder.needed())
      expect 0 < needed <= wire.size - at
      events.append(decoder.feed(wire[at..at + needed]))
      at += needed
    }

    expect decoder.finish() succeeds
    if outgoing.payload.size > limit {
      expect events is [:too_large(_)]
    } else {
      expect events is [:message(found)] and found.payload == outgoing.payload
    }
  }
}
