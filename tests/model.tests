// Compares the package with a plain reader that has the whole stream at once, and reads a header
// one bit at a time. It's written from the documentation, and calls nothing of the package's.
import framing {
  BitMeaning, ByteOrder, Counts, Decoder, Event, Format, Layout, LengthForm, MoreBit, WrapOptions,
}
import ./answers { is_clean, message, too_large }

type UpToTwo = Int where 0 <= it <= 2
type UpToSeven = Int where 0 <= it <= 7
type UpToNine = Int where 0 <= it <= 9
type Limit = Int where 0 <= it <= 12
type Limits = List<Limit> where it.size <= 2
type ChunkSize = Int where 1 <= it <= 20

// The choices that make up a valid layout.
data Shape {
  before: UpToTwo,
  form: LengthForm = :fixed,
  extra_width: UpToNine,
  after: UpToTwo,
  byte_order: ByteOrder,
  counts: Counts,
  more_bit: (u8, UpToSeven, BitMeaning)?,
}

fn Shape.widest(self) -> Int {
  1
    + @extra_width % match @form {
      :fixed => 8
      :base_128 => 10
      :short_or_long => 9
    }
}

fn Shape.narrowest(self) -> Int {
  if @form is :fixed { @widest() } else { 1 }
}

fn Shape.header_size(self) -> Int { @before + @narrowest() + @after }

fn Shape.layout(self) -> Layout {
  more_bit =
    @more_bit.map(((byte, bit, means)) => MoreBit { byte: byte % @header_size(), bit, means })

  Layout {
    length_at: @before,
    length_form: @form,
    length_size: @widest(),
    byte_order: @byte_order,
    counts: @counts,
    header_size: @header_size(),
    more_bit: if @form is not :fixed and more_bit?.byte == @before { none } else { more_bit },
  }
}

// How many of a header's bytes its length counts, if it has this width.
fn Shape.counted(self, width: Int) -> Int {
  match @counts {
    :payload => 0
    :after_length => @after
    :from_length => width + @after
    :whole_frame => @before + width + @after
  }
}

// Where the bit for parts is, if the length has this width.
fn Shape.position(self, more: MoreBit, width: Int) -> Int {
  if more.byte > @before { more.byte + width - @narrowest() } else { more.byte }
}

// What the first bytes of a length come to. Each case starts with a width, which for an unfinished
// length is the narrowest that it could still have.
type Length = unfinished(Int) | malformed(Int) | number(Int, i128)

fn plain_length(shape: Shape, bytes: [u8]) -> Length {
  var number: i128 = 0
  match shape.form {
    :fixed => {
      width = shape.widest()
      if bytes.size < width { return :unfinished(width) }
      more_bit = shape.layout().more_bit
      for i in 0..width {
        at = if shape.byte_order is :big_endian { i } else { width - 1 - i }
        for bit in reverse 0..8 {
          if more_bit is some(more) and more.byte == shape.before + at and more.bit == bit {
            continue
          }

          number = 2 * number + i128((bytes[at] >> bit) & 1)
        }
      }

      :number(width, number)
    }
    :base_128 => {
      for at, byte in bytes {
        number += i128(byte % 128) << (7 * at)
        if number > u64.max_value() { return :malformed(at + 1) }
        if byte < 128 { return :number(at + 1, number) }
        if at + 2 > shape.widest() { return :malformed(at + 1) }
      }

      :unfinished(bytes.size + 1)
    }
    :short_or_long => {
      first = bytes.first() else return :unfinished(1)
      if first < 128 { return :number(1, first) }
      width = 1 + Int(first % 128)
      if first == 128 or width > shape.widest() { return :malformed(1) }
      if bytes.size < width { return :unfinished(width) }
      for byte in bytes[1..width] { number = 256 * number + byte }
      :number(width, number)
    }
  }
}

// The header that some bytes start with. If they stop sooner, only its `size` is known, and is the
// least that it could be. The payload's size is negative if the length is bad.
data Header { size: Int, payload_size: i128 = -1, has_more: Bool = false }

fn plain_header(shape: Shape, bytes: [u8]) -> Header {
  (width, number) = match plain_length(shape, bytes[min(shape.before, bytes.size)..]) {
    :unfinished(width) => return Header { size: shape.before + width + shape.after }
    :malformed(width) => return Header { size: shape.before + width }
    :number(width, number) => (width, number)
  }

  size = shape.before + width + shape.after
  if bytes.size < size { return Header { size } }
  payload_size = number - shape.counted(width)
  more = shape.layout().more_bit else return Header { size, payload_size }
  value = (bytes[shape.position(more, width)] >> more.bit) & 1
  Header { size, payload_size, has_more: value == if more.means is :more_follow { 1 } else { 0 } }
}

data Reading { events: List<Event>, needed: i128, is_clean: Bool }

// A limit that's set once this many bytes have been read. A decoder's first is at 0.
data Setting { at: Int, limit: Int }

fn limit_before(settings: [Setting], end: Int) -> Int {
  settings.last_where(setting => setting.at < end)?.limit else panic("there's no first limit")
}

fn is_lowered_below(settings: [Setting], size: i128, start: Int, end: i128) -> Bool {
  settings.any(setting => start <= setting.at < end and setting.limit < size)
}

fn plain_read(shape: Shape, settings: [Setting], stream: [u8]) -> Reading {
  var events = List<Event>(), at = 0, message_start = 0, total: i128 = 0, payload = List<u8>()
  var is_skipped = false
  while stream.size - at >= plain_header(shape, stream[at..]).size {
    Header { size: header_size, payload_size: size, has_more } = plain_header(shape, stream[at..])
    header = stream[at..at + header_size]
    at += header.size
    if size < 0 {
      events.push(:bad_length(header))
      return Reading { events, needed: 0, is_clean: false }
    }

    is_too_large = is_lowered_below(settings, total, at - header.size, at)
      or total + size > limit_before(settings, at)
      or is_lowered_below(settings, total + size, at, at + size)

    total += size
    if is_too_large and not is_skipped {
      events.push(too_large(header, total))
      is_skipped = true
    }

    if size > stream.size - at {
      return Reading { events, needed: size - (stream.size - at), is_clean: false }
    }

    payload.extend(stream[at..at + Int(size)])
    at += Int(size)
    if has_more { continue }
    if not is_skipped { events.push(message(header, payload)) }
    (message_start, total, payload, is_skipped) = (at, 0, [], false)
  }

  Reading {
    events,
    needed: at + plain_header(shape, stream[at..]).size - stream.size,
    is_clean: message_start == stream.size,
  }
}

// Feeds a stream in chunks of these sizes, repeated, and compares everything after each one.
// `changes` has the limits to set after each chunk, and is repeated too.
fn expect_agreement(
  shape: Shape,
  first_limit: Int,
  stream: [u8],
  sizes: [ChunkSize],
  changes: [Limits] = [],
) {
  var limit = first_limit, settings: List<Setting> = [Setting { at: 0, limit: first_limit }]
  var decoder = Decoder(Format(shape.layout()), limit), events = List<Event>(), at = 0, turn = 0
  while at < stream.size {
    size = if sizes.is_empty() { stream.size } else { sizes[turn % sizes.size] }
    chunk = stream[at..].first_items(size)
    events.append(decoder.feed(chunk))
    at += chunk.size
    if not changes.is_empty() {
      for changed in changes[turn % changes.size] {
        limit = changed
        settings.push(Setting { at, limit })
        if decoder.set_max_message_size(limit) is some(skipped) { events.push(:too_large(skipped)) }
      }
    }

    turn += 1

    expect Reading { events, needed: decoder.needed(), is_clean: is_clean(decoder) }
      == plain_read(shape, settings, stream[..at])
    expect decoder.max_message_size() == limit
    expect decoder.buffered() <= limit + shape.before + shape.widest() + shape.after
  }
}

type Payload = List<u8> where it.size <= 16
data WrapCall { payload: Payload, header: [u8; 12], part_size: ChunkSize }
type WrapCalls = List<WrapCall> where it.size <= 6

fn wrapped(shape: Shape, call: WrapCall) -> List<u8> {
  var header = copy call.header[..shape.header_size()]
  if shape.form is not :fixed { header[shape.before] %= 128 }  // This makes its length one byte.
  options = WrapOptions {
    header,
    max_part_size: if shape.layout().more_bit is none { 16 } else { call.part_size },
  }

  Format(shape.layout()).wrap(call.payload, options)
}

test "the plain reader gets back what's wrapped" (shape: Shape, call: WrapCall) {
  reading = plain_read(shape, [Setting { at: 0, limit: 16 }], wrapped(shape, call))
  expect reading.is_clean
  expect reading.events is [:message(found)] and found.payload == call.payload
}

test "each part is as full as it may be, and keeps the header's other bits" (
  shape: Shape,
  call: WrapCall,
) {
  more_bit = shape.layout().more_bit
  most = if more_bit is none { 16 } else { call.part_size }
  wire = wrapped(shape, call)
  var at = 0
  while at < wire.size {
    header = wire[at..at + shape.header_size()]
    Header { payload_size: size, has_more, .. } = plain_header(shape, header)
    expect if has_more { size == most } else { size <= most }
    for byte in 0..header.size {
      if shape.before <= byte < shape.before + shape.narrowest() { continue }
      ignored = if more_bit is some(more) and more.byte == byte { u8(1) << more.bit } else { 0 }
      expect (header[byte] | ignored) == (call.header[byte] | ignored)
    }

    at += header.size + Int(size)
  }
}

test "the decoder agrees on wrapped messages" (
  shape: Shape,
  limit: Limit,
  sent: WrapCalls,
  sizes: List<ChunkSize>,
) {
  expect_agreement(shape, limit, sent.flat_map(call => wrapped(shape, call)), sizes)
}

test "the decoder agrees on any bytes" (
  shape: Shape,
  limit: Limit,
  stream: List<u8>,
  sizes: List<ChunkSize>,
) {
  expect_agreement(shape, limit, stream, sizes)
}

test "the decoder agrees on wrapped messages, and any bytes after them, while its limit changes" (
  shape: Shape,
  limit: Limit,
  sent: WrapCalls,
  later: List<u8>,
  sizes: List<ChunkSize>,
  changes: List<Limits>,
) {
  stream = sent.flat_map(call => wrapped(shape, call)) + later
  expect_agreement(shape, limit, stream, sizes, changes)
}

test "the decoder agrees on every two limits in a row, at every byte of a message in parts" {
  shape = Shape {
    before: 1,
    extra_width: 0,
    after: 0,
    byte_order: :big_endian,
    counts: :payload,
    more_bit: (1, 7, :more_follow),
  }

  stream: List<u8> = [1, 0x82, 'a', 'b', 2, 0x80, 3, 0x82, 'c', 'd', 4, 0, 5, 1, 'e']
  (limit, cut) = (each(0..=5), each(1..15))
  for first in 0..=5 {
    for second in 0..=5 {
      expect_agreement(shape, limit, stream, [cut, 20], [[first, second]])
    }
  }
}

test "every bit of every width is read as the plain reader does" {
  extra_width = each(0..8)
  byte_order = each(ByteOrder.all)
  for byte in 0..extra_width + 3 {
    for bit in 0..8 {
      shape = Shape {
        before: 1,
        extra_width,
        after: 1,
        byte_order,
        counts: :payload,
        more_bit: (u8(byte), bit, :more_follow),
      }

      for set_bit in 0..8 * shape.header_size() {
        var header = List.filled(shape.header_size(), u8(0))
        header[set_bit / 8] = u8(1) << (set_bit % 8)
        expect_agreement(shape, 0, header, [])
      }
    }
  }
}

test "reading just what's needed ends exactly at each message's end" (
  shape: Shape,
  limit: Limit,
  sent: WrapCalls,
) {
  var decoder = Decoder(Format(shape.layout()), limit)
  for call in sent {
    wire = wrapped(shape, call)
    var at = 0, events = List<Event>()
    while at < wire.size {
      needed = Int(decoder.needed())
      expect 0 < needed <= wire.size - at
      events.append(decoder.feed(wire[at..at + needed]))
      at += needed
    }

    expect decoder.finish() succeeds
    if call.payload.size > limit {
      expect events is [:too_large(_)]
    } else {
      expect events is [:message(found)] and found.payload == call.payload
    }
  }
}

type VaryingShape = Shape where it.form is not :fixed

// A frame whose length varies and has this width, or none if that can't say its number.
fn plain_frame(
  shape: Shape,
  others: [u8; 4],
  width: Int,
  payload: [u8],
  has_more: Bool,
) -> List<u8>? {
  number = i128(payload.size + shape.counted(width))
  length = if shape.form is :base_128 {
    List.filled_by(
      width,
      at => u8((number >> (7 * at)) % 128 + (if at < width - 1 { 128 } else { 0 })),
    )
  } else if width == 1 {
    [u8(number % 128)]
  } else {
    [u8(127 + width)] + List.filled_by(width - 1, at => u8((number >> (8 * at)) % 256)).reversed()
  }

  if plain_length(shape, length) != :number(width, number) { return none }
  var header = concat([others[..shape.before], length, others[2..2 + shape.after]])
  if shape.layout().more_bit is some(more) {
    edit byte = header[shape.position(more, width)]
    byte &= ~(u8(1) << more.bit)
    if has_more == (more.means is :more_follow) { byte |= u8(1) << more.bit }
  }

  header + payload
}

// All the ways that a peer may write a frame, the narrowest first.
fn plain_frames(shape: Shape, others: [u8; 4], payload: [u8], has_more: Bool) -> List<List<u8>> {
  List
    .filled_by(shape.widest(), at => at + 1)
    .filter_map(width => plain_frame(shape, others, width, payload, has_more))
}

data Part { payload: Payload, others: [u8; 4], choice: u8 }
type Parts = List<Part> where 1 <= it.size <= 4

test "the payload is the same whatever widths a peer chooses" (
  shape: VaryingShape,
  limit: Limit,
  parts: Parts,
  sizes: List<ChunkSize>,
) {
  sent = if shape.layout().more_bit is none { parts[..1] } else { parts[..] }
  var wire = List<u8>()
  for at, part in sent {
    frames = plain_frames(shape, part.others, part.payload, at < sent.size - 1)
    wire.extend(frames[part.choice % frames.size])
  }

  expect Decoder(Format(shape.layout()), 64).feed(wire) is [:message(found)]
    and found.payload == sent.flat_map(part => part.payload)
  expect_agreement(shape, limit, wire + wire, sizes)
}

test "a frame is sent in its narrowest form, whatever the width of the header that's given" (
  shape: VaryingShape,
  others: [u8; 4],
  choice: u8,
  shortfall: UpToNine,
) {
  format = Format(shape.layout())
  headers = plain_frames(shape, others, "", true)
  options = WrapOptions { header: headers[choice % headers.size] }
  for boundary in [9, 128, 256, 16_384] {
    payload = List.filled(boundary - shortfall, u8(7))
    if plain_frames(shape, others, payload, false) is [narrowest, ..] {
      expect format.wrap(payload, options) == narrowest
    } else {
      expect payload.size > format.max_frame_payload()
    }
  }
}

// Random bytes seldom make a long length or a small number.
table Edge      | byte: u8 {
  zero          | 0
  one           | 1
  two           | 2
  largest_short | 0x7f
  top_bit       | 0x80
  top_and_one   | 0x81
  top_and_two   | 0x82
  top_and_eight | 0x88
  all_ones      | 0xff
}

test "the decoder agrees on the bytes where a length that varies changes its meaning" (
  shape: VaryingShape,
  limit: Limit,
  runs: List<(Edge, UpToNine)>,
  sizes: List<ChunkSize>,
) {
  stream = runs.flat_map(((edge, count)) => List.filled(count, edge.byte))
  expect_agreement(shape, limit, stream, sizes)
}
