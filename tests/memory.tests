// Measures the heap that a decoder keeps between calls, and what its calls allocate. `buffered` and
// the claims only count its bytes, and can't see the capacity that's reserved for them.
import framing { Decoder, Event, Format, Layout, LengthForm, MoreBit, TooLarge, WrapOptions }
import runtime
import sim
import tasks
import ./payloads { Conversation, filler }

type HeaderSize = Int where 3 <= it <= 70
type Several<T> = List<T> where it.size > 0

// Small messages often meet their limits to the byte.
type ByteCount = Int where 0 <= it <= 700
type ShortSize = Int where 1 <= it <= 300

// Only larger ones are ever kept in pieces.
type MessageSize = Int where 0 <= it <= 12_000
type PartSize = Int where 1 <= it <= 6000
type ReadSize = Int where 1 <= it <= 2000
type Percent = Int where 90 <= it <= 200
type LargeSize = Int where 20_000 <= it <= 100_000

const no_limit = 1 << 40

// What a payload takes beyond its bytes, once a limit that moves has split it into pieces.
const cost_of_pieces = 2560

// The runtime only counts what's in use for a task that has a limit.
const counted = tasks.Limits { memory: 1 << 30 }

fn memory_left() -> Int {
  runtime.read(:memory_left) else panic("the heap isn't being counted")
}

// What the heap charges for a list with exactly this much capacity, which it rounds up.
fn cost_of(capacity: Int) -> Int {
  tasks.isolated(limits: counted, () => {
    before = memory_left()
    var list = List<u8>()
    list.reserve_exact(capacity)
    cost = before - memory_left()
    list.clear()  // This keeps it alive until it has been measured.
    cost
  })
}

data Usage { heap: Int, buffered: Int }

fn usage_since(before: Int, decoder: Decoder) -> Usage {
  Usage { heap: before - memory_left(), buffered: decoder.buffered() }
}

// The bytes for one read, which start `at` this place in the stream, and any change that goes with
// it. Each test says what limit a change stands for.
data Turn<Change> { number: Int, at: Int, chunk: [u8], change: Change? }

// Goes through a stream with these sizes and changes, which are each repeated. `take_turn` returns
// how many of its bytes it used.
fn take_turns<Change: Plain>(
  stream: [u8],
  read_sizes: [Int],
  changes: [Change?],
  take_turn: fn(Turn<Change>) -> Int,
) {
  var at = 0, number = 0
  while at < stream.size {
    chunk = stream[at..].first_items(read_sizes[number % read_sizes.size])
    change = if changes.is_empty() { none } else { changes[number % changes.size] }
    at += take_turn(Turn { number, at, chunk, change })
    number += 1
  }
}

// A new decoder's limit and usage after each read, once the events have been dropped. If the turn
// then copies it or sets its limit, there's another pair for that.
fn usage_in_turns(
  format: Format,
  first_limit: Size,
  stream: [u8],
  read_sizes: [Int],
  limits: [Size?] = [],
  copies: [Bool] = [],
) -> List<(Size, Usage)> {
  tasks.isolated(limits: counted, () => {
    var all = List<(Size, Usage)>()
    all.reserve(2 * stream.size)
    before = memory_left()
    var decoder = Decoder(format, first_limit), limit = first_limit
    take_turns(stream, read_sizes, limits, turn => {
      _ = decoder.feed(turn.chunk)
      all.push((limit, usage_since(before, decoder)))

      is_copied = copies.get(turn.number) == true
      if is_copied { decoder = copy decoder }
      if turn.change is some(changed) {
        limit = changed
        _ = decoder.set_max_message_size(limit)
      }

      if is_copied or turn.change is not none { all.push((limit, usage_since(before, decoder))) }
      turn.chunk.size
    })

    all
  })
}

// What a new decoder has after each chunk, under a steady limit.
fn usage(format: Format, limit: Size, stream: [u8], chunk_size: Int) -> List<Usage> {
  usage_in_turns(format, limit, stream, [chunk_size]).map(((_, now)) => now)
}

// What a decoder has once it has read these bytes, and then had its limit lowered.
fn usage_after_lowering(format: Format, stream: [u8], limit: Size) -> Usage? {
  usage_in_turns(format, 20_000, stream, [stream.size], [limit]).last().map(((_, now)) => now)
}

// The heap stays within the limit and one header, and follows what has arrived.
fn expect_within_bounds(all: [(Size, Usage)], header_size: Int, may_be_in_pieces: Bool = false) {
  header_cost = cost_of(header_size)
  for (limit, now) in all {
    var most = cost_of(min(limit, 2 * now.buffered))
    if may_be_in_pieces and now.buffered > 4096 { most = max(most, now.buffered + cost_of_pieces) }
    expect now.buffered <= now.heap <= header_cost + most
    if now.buffered == 0 { expect now.heap == 0 }
  }
}

fn with_parts(header_size: Int) -> Format {
  Format(Layout { length_size: 3, header_size, more_bit: MoreBit { byte: 0, bit: 7 } })
}

// A length of under 3 is bad in this format.
fn counting_whole_frames() -> Format {
  Format(Layout { length_size: 3, counts: :whole_frame, more_bit: MoreBit { byte: 0, bit: 7 } })
}

fn message_of(format: Format, size: Int, max_part_size: Int) -> List<u8> {
  format.wrap(List.filled(size, u8(7)), WrapOptions { max_part_size })
}

test "the heap keeps its bounds with any header, under a steady limit or one that changes" (
  header_size: HeaderSize,
  limit: ByteCount,
  sent: Conversation<ByteCount, ShortSize>,
  read_sizes: Several<ShortSize>,
  changes: Several<ByteCount>,
) {
  length_form = each(LengthForm.all)
  (format, widest_header_size) = if length_form is :fixed {
    (with_parts(header_size), header_size)
  } else {
    more_bit = MoreBit { byte: 1, bit: 7 }
    (Format(Layout { length_form, length_size: 3, header_size, more_bit }), header_size + 2)
  }

  stream = sent.flat_map(outgoing => message_of(format, outgoing.size, outgoing.part_size))
  limits = changes.map(change => some(Size(change)))
  steady = usage_in_turns(format, limit, stream, read_sizes)
  changing = usage_in_turns(format, no_limit, stream, read_sizes, limits)
  expect_within_bounds(steady + changing, widest_header_size)
}

// A copy doesn't have the original's spare capacity, so nothing may count on that being there.
test "the heap keeps its bounds for a larger message, with copies and new limits at any point" (
  size: MessageSize,
  part_size: PartSize,
  read_sizes: Several<ReadSize>,
  percents: Several<Percent?>,
  copies: List<Bool>,
) {
  format = with_parts(3)
  limits = percents.map(percent => percent.map(share => Size(size * share / 100)))
  stream = message_of(format, size, part_size)
  all = usage_in_turns(format, size, stream, read_sizes, limits, copies)
  expect_within_bounds(all, 3, may_be_in_pieces: limits.any(limit => limit is not none))
}

test "a message that fills the limit takes just that and one header" {
  // Doubling would pass each of these sizes by almost as much again.
  (header_size, limit) = (each(3, 65, 4100), 8200)
  format = with_parts(header_size)
  stream = message_of(format, limit, each(1000, limit))
  most = usage(format, limit, stream, 7).map(now => now.heap).max()
  expect most == cost_of(limit) + cost_of(header_size)
}

test "a message in one part takes no more than its own size, however high the limit is" {
  format = with_parts(3)
  most = usage(format, no_limit, message_of(format, 8200, 8200), 7).map(now => now.heap).max()
  expect most == cost_of(8200) + cost_of(3)
}

test "a header that announces a large payload reserves memory only for what has arrived" {
  header = [u8(each(0x7f, 0xff)), 0xff, 0xff]
  expect usage(with_parts(3), no_limit, concat([header, "a"]), 3) == [
    Usage { heap: cost_of(3), buffered: 3 },
    Usage { heap: cost_of(3) + cost_of(2), buffered: 4 },
  ]
}

test "no memory is kept after a message, whether it was delivered or skipped" {
  format = with_parts(3)
  stream = message_of(format, each(0, 1, 5000, 5001, 20_000), each(1000, 20_000))
  expect usage(format, 5000, stream, each(7, stream.size)).last() == Usage { heap: 0, buffered: 0 }
}

test "the earlier parts are freed at the header that takes a message over the limit" {
  format = with_parts(3)
  stream = message_of(format, 20_000, 5000)[..3 + 5000 + 3]
  expect usage(format, 5000, stream, 3 + 5000).map(now => now.heap) == [cost_of(5000), cost_of(3)]
}

test "bytes that are skipped or ignored aren't copied, even briefly" {
  format = Format(Layout { length_size: 3, counts: :whole_frame })
  var decoder = Decoder(format, 5000)
  expect decoder.feed([each(0, 0xff), 0, 0]) is [:bad_length(_) | :too_large(_)]
  chunk = List.filled(20_000, u8(7))
  expect sim.bytes_allocated(() => { _ = decoder.feed(chunk) }) == 0
}

// If the buffer grew by just what it needed, a peer could have it copied for every byte it sent.
test "a payload that arrives a byte at a time doubles its buffer" {
  format = with_parts(3)
  stream = message_of(format, 4096, each(1, 4096))
  var costs = usage(format, 4096, stream, 1).filter(now => now.buffered > 3).map(now => now.heap)
  costs.sort()
  costs.dedup()
  expect costs.size <= 2 * 12  // There are 12 doublings, each seen with and without a header.
}

test "the earlier parts are freed at a bad length, since they can never be delivered" {
  format = counting_whole_frames()
  stream = concat([message_of(format, 5000, 4000)[..3 + 4000], [0, 0, 2]])
  expect usage(format, 5000, stream, each(7, stream.size)).last() == Usage { heap: 0, buffered: 0 }
}

test "a lower limit frees a message that it drops, in a part or between two" {
  format = with_parts(3)
  (size, header_size) = each((3 + 4000, 3), (3 + 5000, 0))
  expect usage_after_lowering(format, message_of(format, 20_000, 5000)[..size], 10)
    == Usage { heap: cost_of(header_size), buffered: header_size }
}

test "a lower limit frees the spare capacity of a message that carries on" {
  // The first part leaves a capacity of 1024 bytes. These stop in it, after it and in the last
  // part.
  format = with_parts(3)
  size = each(3 + 515, 3 + 520, 3 + 520 + 3 + 1)
  expect usage_after_lowering(format, message_of(format, 530, 520)[..size], 530) is some(now)
    and 515 <= now.buffered <= now.heap <= cost_of(530) + cost_of(3)
}

// If each change trimmed the buffer, a peer could have it copied for every byte it sent.
test "a limit that's changed after every byte seldom moves the buffer" {
  format = with_parts(3)
  stream = message_of(format, 5000, each(1, 4999, 5000))
  is_falling = each(false, true)
  var decoder = Decoder(format, 20_000)
  _ = decoder.feed(stream[..stream.size - 800])
  allocated = sim.bytes_allocated(() => {
    for left in reverse 1..800 {
      _ = decoder.feed([stream[stream.size - left - 1]])
      _ = decoder.set_max_message_size(5000 + if is_falling { left } else { left % 2 * 20_000 })
    }
  })

  // That's under 40 copies of the payload, where a copy for every change would make 800.
  expect allocated <= 24 * 8192
  expect decoder.feed([7]) is [:message(message)] and message.payload == List.filled(5000, u8(7))
}

test "the call that drops a message allocates nothing but its report" (
  size: MessageSize,
  part_size: PartSize,
  read_sizes: Several<ReadSize>,
  percents: Several<Percent?>,
) {
  // The last part's length is too small, so a message that no limit drops is dropped there.
  format = counting_whole_frames()
  parts = message_of(format, size / part_size * part_size + 1, part_size)
  stream = concat([parts[..parts.size - 4], [0, 0, 2]])

  var decoder = Decoder(format, no_limit)
  take_turns(stream, read_sizes, percents, turn => {
    // Reading at most what's needed keeps a header and a payload out of the same call.
    chunk = turn.chunk.first_items(Int(decoder.needed()))
    var event: Event? = none
    read_cost = sim.bytes_allocated(() => { event = decoder.feed_until_event(chunk).1 })
    if event is not none { expect read_cost <= 2 * format.header_size }  // It keeps one as well.

    held = decoder.buffered()
    limit = turn.change.map(percent => held * percent / 100) else no_limit
    var report: TooLarge? = none
    cost = sim.bytes_allocated(() => { report = decoder.set_max_message_size(limit) })
    if report is not none {
      expect cost <= format.header_size
    } else if decoder.buffered() < held {
      expect cost == 0
    }

    chunk.size
  })
}

// A buffer that's moved has to be allocated again, so this bounds the time that's spent on that.
test "however the limit moves, a message is whole, and is allocated only a few times over" (
  size: LargeSize,
  part_size: ShortSize,
  read_sizes: Several<ShortSize>,
  slacks: Several<ByteCount?>,
) {
  format = with_parts(3)
  payload = filler(size)
  stream = format.wrap(payload, WrapOptions { max_part_size: part_size })
  var decoder = Decoder(format, 0), events = List<Event>()
  allocated = sim.bytes_allocated(() => {
    take_turns(stream, read_sizes, slacks, turn => {
      // The limit always lets the message through, since this counts every part that the read
      // reaches.
      announced = (turn.at + turn.chunk.size).ceil_div(3 + part_size) * part_size
      _ = decoder.set_max_message_size(announced + (turn.change else no_limit))
      events.append(decoder.feed(turn.chunk))
      turn.chunk.size
    })
  })

  expect events is [:message(message)] and message.payload == payload
  reads = (stream.size / read_sizes.sum() + 1) * read_sizes.size
  expect allocated <= 8 * stream.size + 64 * (reads + size / part_size)
}

// Leaves a message in four pieces: these parts only fit one at a time, and none passes 2^19.
fn in_pieces(format: Format) -> Decoder {
  var decoder = Decoder(format, 0), at = 0
  for size in [400_000, 40_000, 4500, 100] {
    _ = decoder.set_max_message_size(at + size)
    part = format.wrap(filler(at + size + 1)[at..], WrapOptions { max_part_size: size })
    _ = decoder.feed(part[..3 + size])
    at += size
  }

  decoder
}

test "a message in pieces has no spare capacity, and a copy of it is delivered whole too" {
  format = with_parts(3)
  now = tasks.isolated(limits: counted, () => {
    before = memory_left()
    decoder = in_pieces(format)
    usage_since(before, decoder)
  })

  expect now.buffered == 444_600
  expect cost_of(444_600) < now.heap <= 444_600 + cost_of_pieces

  var decoder = in_pieces(format)
  var copied = copy decoder
  expect decoder.feed([0, 0, 0]) is [:message(found)] and found.payload == filler(444_600)
  expect copied.feed([0, 0, 0]) is [:message(found)] and found.payload == filler(444_600)
}

test "a message in pieces isn't joined to be dropped, by a limit, a header or a bad length" {
  format = counting_whole_frames()
  (limit, header) = each((444_599, [u8(0), 0, 3]), (444_600, [0, 0, 4]), (444_600, [0, 0, 2]))
  var decoder = in_pieces(format), event: Event? = none
  allocated = sim.bytes_allocated(() => {
    _ = decoder.set_max_message_size(limit)
    event = decoder.feed_until_event(header).1
  })

  expect event is some(:too_large(_) | :bad_length(_))
  expect allocated <= 2 * format.header_size and decoder.buffered() <= format.header_size
}
