// Measures the heap that a decoder takes. `buffered` and the claims only count its bytes, and can't
// see the room that's reserved for them.
import framing { Decoder, Event, Format, Layout, MoreBit, TooLarge, WrapOptions }
import runtime
import sim
import tasks
import ./payloads { Conversation, filler }

type HeaderSize = Int where 3 <= it <= 70
type ByteCount = Int where 0 <= it <= 700
type ShortSize = Int where 1 <= it <= 300

// The runtime only counts what's in use for a task that has a limit.
const counted = tasks.Limits { memory: 1 << 30 }

fn memory_left() -> Int {
  runtime.read(:memory_left) else panic("the heap isn't being counted")
}

// What the heap charges for a list with exactly this much room, which it rounds up.
fn cost_of(room: Int) -> Int {
  tasks.isolated(limits: counted, () => {
    before = memory_left()
    var list = List<u8>()
    list.reserve_exact(room)
    cost = before - memory_left()
    list.clear()  // This keeps it alive until it has been measured.
    cost
  })
}

data Usage { heap: Int, buffered: Int }

fn usage_since(before: Int, decoder: Decoder) -> Usage {
  Usage { heap: before - memory_left(), buffered: decoder.buffered() }
}

// What a new decoder has after each chunk, once the events have been dropped. If there are
// `changes`, its limit is first set to each of those in turn.
fn usage(
  format: Format,
  limit: Size,
  stream: [u8],
  chunk_size: Int,
  changes: [ByteCount] = [],
) -> List<Usage> {
  tasks.isolated(limits: counted, () => {
    var all = List<Usage>()
    all.reserve(stream.size)
    before = memory_left()
    var decoder = Decoder(format, limit)
    for chunk in stream.chunks(chunk_size) {
      _ = decoder.feed(chunk)
      if not changes.is_empty() {
        _ = decoder.set_max_message_size(changes[all.size % changes.size])
      }

      all.push(usage_since(before, decoder))
    }

    all
  })
}

fn with_parts(header_size: Int) -> Format {
  Format(Layout { length_size: 3, header_size, more_bit: MoreBit { byte: 0, bit: 7 } })
}

fn message_of(format: Format, size: Int, max_part_size: Int) -> List<u8> {
  format.wrap(List.filled(size, u8(7)), WrapOptions { max_part_size })
}

test "a decoder's memory stays within the limit and one header, and follows what has arrived" (
  header_size: HeaderSize,
  limit: ByteCount,
  sent: Conversation<ByteCount, ShortSize>,
  chunk_size: ShortSize,
) {
  format = with_parts(header_size)
  stream = sent.flat_map(outgoing => message_of(format, outgoing.size, outgoing.part_size))
  header_cost = cost_of(header_size)
  for now in usage(format, limit, stream, chunk_size) {
    expect now.buffered <= now.heap <= header_cost + cost_of(min(limit, 2 * now.buffered))
    if now.buffered == 0 { expect now.heap == 0 }
  }
}

test "a message that fills the limit takes just that and one header" {
  // Doubling would pass each of these sizes by almost as much again.
  (header_size, limit) = (each(3, 65, 4100), 8200)
  format = with_parts(header_size)
  stream = message_of(format, limit, each(1000, limit))
  most = usage(format, limit, stream, 7).map(now => now.heap).max()
  expect most == cost_of(limit) + cost_of(header_size)
}

test "a message in one part takes no more than its own size, however high the limit is" {
  format = with_parts(3)
  most = usage(format, 1 << 40, message_of(format, 8200, 8200), 7).map(now => now.heap).max()
  expect most == cost_of(8200) + cost_of(3)
}

test "a header that announces a large payload reserves room only for what has arrived" {
  header = [u8(each(0x7f, 0xff)), 0xff, 0xff]
  expect usage(with_parts(3), 1 << 40, concat([header, "a"]), 3) == [
    Usage { heap: cost_of(3), buffered: 3 },
    Usage { heap: cost_of(3) + cost_of(2), buffered: 4 },
  ]
}

test "no memory is kept after a message, whether it was delivered or skipped" {
  format = with_parts(3)
  stream = message_of(format, each(0, 1, 5000, 5001, 20_000), each(1000, 20_000))
  expect usage(format, 5000, stream, each(7, stream.size)).last() == Usage { heap: 0, buffered: 0 }
}

test "the earlier parts are freed at the header that takes a message over the limit" {
  format = with_parts(3)
  stream = message_of(format, 20_000, 5000)[..3 + 5000 + 3]
  expect usage(format, 5000, stream, 3 + 5000).map(now => now.heap) == [cost_of(5000), cost_of(3)]
}

test "bytes that are skipped or ignored aren't copied, even briefly" {
  format = Format(Layout { length_size: 3, counts: :whole_frame })
  var decoder = Decoder(format, 5000)
  expect decoder.feed([each(0, 0xff), 0, 0]) is [:bad_length(_) | :too_large(_)]
  chunk = List.filled(20_000, u8(7))
  expect sim.bytes_allocated(() => { _ = decoder.feed(chunk) }) == 0
}

// If the buffer grew by just what it needed, a peer could have it copied for every byte it sent.
test "a payload that arrives a byte at a time doubles its buffer" {
  format = with_parts(3)
  stream = message_of(format, 4096, each(1, 4096))
  var costs = usage(format, 4096, stream, 1).filter(now => now.buffered > 3).map(now => now.heap)
  costs.sort()
  costs.dedup()
  expect costs.size <= 2 * 12  // There are 12 doublings, each seen with and without a header.
}

test "the earlier parts are freed at a bad length, since they can never be delivered" {
  format =
    Format(Layout { length_size: 3, counts: :whole_frame, more_bit: MoreBit { byte: 0, bit: 7 } })
  stream = concat([message_of(format, 5000, 4000)[..3 + 4000], [0, 0, 2]])
  expect usage(format, 5000, stream, each(7, stream.size)).last() == Usage { heap: 0, buffered: 0 }
}

test "where the length varies, the memory stays within the limit and the widest header" (
  header_size: HeaderSize,
  limit: ByteCount,
  sent: Conversation<ByteCount, ShortSize>,
  chunk_size: ShortSize,
) {
  format = Format(Layout {
    length_form: each(:base_128, :short_or_long),
    length_size: 3,
    header_size,
    more_bit: MoreBit { byte: 1, bit: 7 },
  })

  stream = sent.flat_map(outgoing => message_of(format, outgoing.size, outgoing.part_size))
  header_cost = cost_of(header_size + 2)
  for now in usage(format, limit, stream, chunk_size) {
    expect now.buffered <= now.heap <= header_cost + cost_of(min(limit, 2 * now.buffered))
    if now.buffered == 0 { expect now.heap == 0 }
  }
}

type Changes = List<ByteCount> where it.size > 0

test "a decoder's memory stays within the limit that was set last" (
  sent: Conversation<ByteCount, ShortSize>,
  chunk_size: ShortSize,
  changes: Changes,
) {
  format = with_parts(3)
  stream = sent.flat_map(outgoing => message_of(format, outgoing.size, outgoing.part_size))
  for turn, now in usage(format, 1 << 40, stream, chunk_size, changes) {
    limit = changes[turn % changes.size]
    expect now.buffered <= now.heap <= cost_of(3) + cost_of(min(limit, 2 * now.buffered))
    if now.buffered == 0 { expect now.heap == 0 }
  }
}

test "a lower limit frees a message that it drops, in a part or between two" {
  format = with_parts(3)
  (size, header_size) = each((3 + 4000, 3), (3 + 5000, 0))
  expect usage(format, 20_000, message_of(format, 20_000, 5000)[..size], size, [10])
    == [Usage { heap: cost_of(header_size), buffered: header_size }]
}

test "a lower limit frees the spare room of a message that carries on" {
  // The first part leaves room for 1024 bytes. These stop in it, after it and in the last part.
  format = with_parts(3)
  size = each(3 + 515, 3 + 520, 3 + 520 + 3 + 1)
  expect usage(format, 20_000, message_of(format, 530, 520)[..size], size, [530]) is [now]
    and 515 <= now.buffered <= now.heap <= cost_of(530) + cost_of(3)
}

// If each change trimmed the buffer, a peer could have it copied for every byte it sent.
test "a limit that's changed after every byte seldom moves the buffer" {
  format = with_parts(3)
  stream = message_of(format, 5000, each(1, 4999, 5000))
  is_falling = each(false, true)
  var decoder = Decoder(format, 20_000)
  _ = decoder.feed(stream[..stream.size - 800])
  allocated = sim.bytes_allocated(() => {
    for left in reverse 1..800 {
      _ = decoder.feed([stream[stream.size - left - 1]])
      _ = decoder.set_max_message_size(5000 + if is_falling { left } else { left % 2 * 20_000 })
    }
  })

  expect allocated <= 24 * 8192  // Each halving of the spare room may take a trim and a growth.
  expect decoder.feed([7]) is [:message(message)] and message.payload == List.filled(5000, u8(7))
}

// A read, and then a limit that's this percentage of a size, if there's one to set.
data Turn { read_size: ReadSize, percent: Percent? }
type ReadSize = Int where 1 <= it <= 2000
type Percent = Int where 90 <= it <= 200
type Turns = List<Turn> where it.size > 0
type MessageSize = Int where 0 <= it <= 12_000
type PartSize = Int where 1 <= it <= 6000

test "the call that drops a message allocates nothing but its report" (
  size: MessageSize,
  part_size: PartSize,
  turns: Turns,
) {
  // The last part's length is too small, so a message that no limit drops is dropped there.
  format =
    Format(Layout { length_size: 3, counts: :whole_frame, more_bit: MoreBit { byte: 0, bit: 7 } })
  parts = message_of(format, size / part_size * part_size + 1, part_size)
  stream = concat([parts[..parts.size - 4], [0, 0, 2]])

  var decoder = Decoder(format, 1 << 40), at = 0, turn = 0
  while at < stream.size {
    Turn { read_size, percent } = turns[turn % turns.size]
    turn += 1

    // Reading at most what's needed keeps a header and a payload out of the same call.
    chunk = stream[at..].first_items(min(read_size, Int(decoder.needed())))
    at += chunk.size
    var event: Event? = none
    read_cost = sim.bytes_allocated(() => { event = decoder.feed_until_event(chunk).1 })
    if event is not none { expect read_cost <= 2 * format.header_size }  // It keeps one as well.

    held = decoder.buffered()
    limit = percent.map(share => held * share / 100) else (1 << 40)
    var report: TooLarge? = none
    cost = sim.bytes_allocated(() => { report = decoder.set_max_message_size(limit) })
    if report is not none {
      expect cost <= format.header_size
    } else if decoder.buffered() < held {
      expect cost == 0
    }
  }
}

// What a payload takes beyond its bytes, once a limit that moves has split it into pieces.
const cost_of_pieces = 2560

// A copy doesn't have the original's spare room, so nothing may count on that being there.
test "a decoder's memory keeps its bounds wherever it's copied, and whatever limits follow" (
  size: MessageSize,
  part_size: PartSize,
  turns: Turns,
  copies: List<Bool>,
) {
  format = with_parts(3)
  stream = message_of(format, size, part_size)
  all = tasks.isolated(limits: counted, () => {
    var found = List<(Int, Usage)>()
    found.reserve(2 * stream.size)
    before = memory_left()
    var decoder = Decoder(format, size), at = 0, turn = 0
    while at < stream.size {
      Turn { read_size, percent } = turns[turn % turns.size]
      chunk = stream[at..].first_items(read_size)
      _ = decoder.feed(chunk)
      at += chunk.size
      found.push((decoder.max_message_size(), usage_since(before, decoder)))

      if copies.get(turn) == true { decoder = copy decoder }
      if percent is some(share) { _ = decoder.set_max_message_size(size * share / 100) }
      found.push((decoder.max_message_size(), usage_since(before, decoder)))
      turn += 1
    }

    found
  })

  has_changes = turns.any(turn => turn.percent is not none)
  for (limit, now) in all {
    var most = cost_of(min(limit, 2 * now.buffered))
    if has_changes and now.buffered > 4096 { most = max(most, now.buffered + cost_of_pieces) }
    expect now.buffered <= now.heap <= cost_of(3) + most
    if now.buffered == 0 { expect now.heap == 0 }
  }
}

// A read, under a limit that's this far above what it needs, or else a high one.
data Move { read_size: ShortSize, slack: ByteCount? }
type Moves = List<Move> where it.size > 0
type LargeSize = Int where 20_000 <= it <= 100_000

// Feeds a message in parts, under limits that move but always let it through. Returns the events.
fn feed_under(edit decoder: Decoder, stream: [u8], part_size: Int, moves: [Move]) -> List<Event> {
  var events = List<Event>(), at = 0, turn = 0
  while at < stream.size {
    Move { read_size, slack } = moves[turn % moves.size]
    turn += 1

    // This counts every part that the read reaches.
    announced = (at + read_size).ceil_div(3 + part_size) * part_size
    _ = decoder.set_max_message_size(announced + (slack else (1 << 40)))
    events.append(decoder.feed(stream[at..].first_items(read_size)))
    at += read_size
  }

  events
}

// A buffer that's moved has to be allocated again, so this bounds the time that's spent on that.
test "however the limit moves, a message is whole, and is allocated only a few times over" (
  size: LargeSize,
  part_size: ShortSize,
  moves: Moves,
) {
  format = with_parts(3)
  payload = filler(size)
  stream = format.wrap(payload, WrapOptions { max_part_size: part_size })
  var decoder = Decoder(format, 0), events = List<Event>()
  allocated =
    sim.bytes_allocated(() => { events = feed_under(edit decoder, stream, part_size, moves) })
  expect events is [:message(message)] and message.payload == payload
  reads = (stream.size / moves.sum(move => move.read_size) + 1) * moves.size
  expect allocated <= 8 * stream.size + 64 * (reads + size / part_size)
}

// Leaves a message in four pieces: these parts only fit one at a time, and none passes 2^19.
fn in_pieces(format: Format) -> Decoder {
  var decoder = Decoder(format, 0), at = 0
  for size in [400_000, 40_000, 4500, 100] {
    _ = decoder.set_max_message_size(at + size)
    part = format.wrap(filler(at + size + 1)[at..], WrapOptions { max_part_size: size })
    _ = decoder.feed(part[..3 + size])
    at += size
  }

  decoder
}

test "a message in pieces has no spare room, and a copy of it is delivered whole too" {
  format = with_parts(3)
  now = tasks.isolated(limits: counted, () => {
    before = memory_left()
    decoder = in_pieces(format)
    usage_since(before, decoder)
  })

  expect now.buffered == 444_600
  expect cost_of(444_600) < now.heap <= 444_600 + cost_of_pieces

  var decoder = in_pieces(format)
  var copied = copy decoder
  expect decoder.feed([0, 0, 0]) is [:message(found)] and found.payload == filler(444_600)
  expect copied.feed([0, 0, 0]) is [:message(found)] and found.payload == filler(444_600)
}

test "a message in pieces isn't joined to be dropped, by a limit, a header or a bad length" {
  format =
    Format(Layout { length_size: 3, counts: :whole_frame, more_bit: MoreBit { byte: 0, bit: 7 } })
  (limit, header) = each((444_599, [u8(0), 0, 3]), (444_600, [0, 0, 4]), (444_600, [0, 0, 2]))
  var decoder = in_pieces(format), event: Event? = none
  allocated = sim.bytes_allocated(() => {
    _ = decoder.set_max_message_size(limit)
    event = decoder.feed_until_event(header).1
  })

  expect event is some(:too_large(_) | :bad_length(_))
  expect allocated <= 2 * format.header_size and decoder.buffered() <= format.header_size
}
