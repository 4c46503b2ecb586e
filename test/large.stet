// Runs streams of a real size through the package, and prints how long each one takes.
import framing { Decoder, Format, Layout, LengthForm, MoreBit, TooLarge, WrapOptions }
import random
import runtime
import tasks

const chunk_size = 64 * 1024
const mebibyte = 1 << 20
const rounding = 8192  // A build counts the heap's small blocks a few at a time.

data Wrong { what: Text }
data Tally { messages: Int = 0, payload_bytes: Int = 0, too_large: Int = 0 }

fn Tally.feed(edit self, edit decoder: Decoder, bytes: [u8], most_buffered: Int) {
  for chunk in bytes.chunks(chunk_size) {
    for event in decoder.feed(chunk) {
      match event {
        :message(message) => {
          @messages += 1
          @payload_bytes += message.payload.size
        }
        :too_large(_) => @too_large += 1
        :bad_length(_) => fail Wrong { what: "a length was refused" }
      }
    }

    if decoder.buffered() > most_buffered { fail Wrong { what: "too much was buffered" } }
  }
}

fn mqtt_format() -> Format {
  Format(Layout { length_at: 1, length_form: :base_128, length_size: 4 })
}

fn many_small_messages(format: Format) {
  var wire = List<u8>(), decoder = Decoder(format, 32), tally = Tally {}
  for _ in 0..10_000 { format.wrap_into(edit wire, [7; 32]) }
  for _ in 0..500 {
    tally.feed(edit decoder, wire, 32 + format.widest_header_size)
  }

  decoder.finish()
  if tally != (Tally { messages: 5_000_000, payload_bytes: 160_000_000 }) {
    fail Wrong { what: "small messages gave {tally}" }
  }
}

// This would take hours if each part copied the ones before it.
fn one_message_in_small_parts(format: Format) {
  payload = List.filled_by(100 * mebibyte, i => u8(i % 251))
  var decoder = Decoder(format, payload.size)
  events = decoder.feed(format.wrap(payload, WrapOptions { max_part_size: 100 }))
  if not (events is [:message(message)] and message.payload == payload) {
    fail Wrong { what: "the parts weren't joined" }
  }
}

// Four parts of the largest size that the format allows, and then a message that fits.
fn skip_eight_gibibytes(format: Format) {
  zeros = List.filled(mebibyte, u8(0))
  var decoder = Decoder(format, 1000), tally = Tally {}
  for first_byte in [u8(0xff), 0xff, 0xff, 0x7f] {
    tally.feed(edit decoder, [first_byte, 0xff, 0xff, 0xff], format.header_size)
    for _ in 0..2047 { tally.feed(edit decoder, zeros, format.header_size) }
    tally.feed(edit decoder, zeros[1..], format.header_size)
  }

  tally.feed(edit decoder, format.wrap("next"), 0)
  decoder.finish()
  if tally != (Tally { messages: 1, payload_bytes: 4, too_large: 1 }) {
    fail Wrong { what: "skipping gave {tally}" }
  }
}

// The most that an MQTT frame can carry is delivered whole, and a byte more is refused.
fn largest_mqtt_frame() {
  mqtt = mqtt_format()
  var payload = List.filled(256 * mebibyte - 1, u8(7))
  events = Decoder(mqtt, payload.size).feed(mqtt.wrap(payload, WrapOptions { header: [0x30] }))
  if not (events is [:message(message)]
      and message.header == [0x30, 0xff, 0xff, 0xff, 0x7f]
      and message.payload == payload) {
    fail Wrong { what: "the largest MQTT frame wasn't delivered" }
  }

  payload.push(7)
  _ = mqtt.wrap(payload) catch :payload_too_long(268_435_455) { return }
  fail Wrong { what: "a payload that's too long for MQTT was wrapped" }
}

// The most that an LDAP frame can announce, and then a message that fits.
fn skip_largest_ldap_frame() {
  ldap = Format(Layout { length_at: 1, length_form: :short_or_long, length_size: 5 })
  zeros = List.filled(mebibyte, u8(0))
  var decoder = Decoder(ldap, 1000), tally = Tally {}
  tally.feed(edit decoder, [0x30, 0x84, 0xff, 0xff, 0xff, 0xff], ldap.widest_header_size)
  for _ in 0..4095 { tally.feed(edit decoder, zeros, ldap.widest_header_size) }
  tally.feed(edit decoder, zeros[1..] + ldap.wrap("next"), ldap.widest_header_size)
  decoder.finish()
  if tally != (Tally { messages: 1, payload_bytes: 4, too_large: 1 }) {
    fail Wrong { what: "skipping gave {tally}" }
  }
}

fn memory_left() -> Int {
  runtime.read(:memory_left) else fail Wrong { what: "the heap isn't being counted" }
}

// A build may keep spare room where a test doesn't, so this repeats tests/memory.tests at a real
// size. One message fills a limit that's just over a power of two, and the next is a byte too long.
fn memory_stops_at_the_limit(format: Format) {
  limit = 33 * mebibyte
  tasks.isolated(limits: tasks.Limits { memory: 1024 * mebibyte }, () => {
    wires = [limit, limit + 1].map(size => format.wrap(List.filled(size, u8(7)), WrapOptions {
      max_part_size: mebibyte,
    }))

    before = memory_left()
    var decoder = Decoder(format, limit)
    for wire in wires {
      var most = 0
      for chunk in wire.chunks(chunk_size) {
        _ = decoder.feed(chunk)
        most = max(most, before - memory_left())
      }

      kept = before - memory_left()
      if (most - limit).abs() > rounding or kept.abs() > rounding {
        fail Wrong { what: "a decoder took {most} bytes, and kept {kept}" }
      }

      decoder.finish()
    }
  })
}

// A message of 33 MiB has room for 64. The limit falls with each of its last 100,000 bytes, which
// would take many minutes if each change copied it, and the last change drops it.
fn memory_follows_a_falling_limit(format: Format) {
  size = 33 * mebibyte
  tasks.isolated(limits: tasks.Limits { memory: 1024 * mebibyte }, () => {
    wire = format.wrap(List.filled(size, u8(7)), WrapOptions { max_part_size: mebibyte / 2 })
    before = memory_left()
    var decoder = Decoder(format, 1 << 56), tally = Tally {}
    tally.feed(edit decoder, wire[..wire.size - 100_001], size + format.header_size)
    for left in reverse 1..=100_000 {
      limit = size + left - 2
      tally.feed(edit decoder, [7], size + format.header_size)
      if decoder.set_max_message_size(limit) is not none { tally.too_large += 1 }
      held = before - memory_left()
      if held > (if limit < size { 0 } else { limit }) + rounding {
        fail Wrong { what: "a decoder kept {held} bytes at a limit of {limit}" }
      }
    }

    tally.feed(edit decoder, wire.last_items(1) + format.wrap("next"), 0)
    decoder.finish()
    if tally != (Tally { messages: 1, payload_bytes: 4, too_large: 1 }) {
      fail Wrong { what: "a falling limit gave {tally}" }
    }
  })
}

// The task has room for the message, but not for a second copy of the 40 MiB that have arrived.
fn drop_when_memory_is_short() {
  header: List<u8> = [0x30, 0x80, 0x80, 0x80, 0x20]
  for limit in [48 * mebibyte, 0, 40 * mebibyte - 1, 40 * mebibyte, 64 * mebibyte - 1] {
    tasks.isolated(limits: tasks.Limits { memory: 100 * mebibyte }, () => {
      zeros = List.filled(mebibyte, u8(0))
      before = memory_left()
      var decoder = Decoder(mqtt_format(), 64 * mebibyte), tally = Tally {}
      tally.feed(edit decoder, header, header.size)
      for _ in 0..40 { tally.feed(edit decoder, zeros, 40 * mebibyte + header.size) }
      if decoder.set_max_message_size(limit) != (TooLarge { header, min_size: 64 * mebibyte }) {
        fail Wrong { what: "a limit of {limit} gave the wrong report" }
      }

      kept = before - memory_left()
      if decoder.buffered() != header.size or kept.abs() > rounding {
        fail Wrong { what: "a limit of {limit} kept {kept} bytes" }
      }

      for _ in 0..24 { tally.feed(edit decoder, zeros, header.size) }
      tally.feed(edit decoder, [0xc0, 0], 0)
      decoder.finish()
      if tally != (Tally { messages: 1 }) { fail Wrong { what: "dropping gave {tally}" } }
    })
  }
}

// Filtering a list copies the decoders in it, and a copied buffer has no spare room.
fn filtered_decoder_keeps_to_its_limit(limit: Size, filtered_at: Size) {
  tasks.isolated(limits: tasks.Limits { memory: 1024 * mebibyte }, () => {
    payload = List.filled_by(limit, i => u8(i % 251))
    wire = mqtt_format().wrap(payload)
    before = memory_left()
    var decoders: List<Decoder> = [Decoder(mqtt_format(), limit)]
    for chunk in wire[..filtered_at].chunks(4096) { _ = decoders[0].feed(chunk) }
    decoders = decoders.filter(decoder => decoder.needed() > 0)
    for chunk in wire[filtered_at..wire.size - 1].chunks(4096) { _ = decoders[0].feed(chunk) }
    held = before - memory_left()
    if (held - limit).abs() > rounding { fail Wrong { what: "a copy took {held} bytes" } }
    if not (decoders[0].feed(wire.last_items(1)) is [:message(found)]
        and found.payload == payload) {
      fail Wrong { what: "a copy lost its message" }
    }
  })
}

fn onc_rpc_format() -> Format {
  Format(Layout { length_size: 4, more_bit: MoreBit { byte: 0, bit: 7, means: :last_part } })
}

// How a server that shares out its free memory might set the limit around each read of 4096 bytes.
// The message always fits.
type Sharing = up_and_down | at_random | exact

fn Sharing.limit_before_read(self, held: Int, edit rng: random.Rng) -> Size {
  match self {
    :up_and_down | :exact => 1 << 30
    :at_random => held + 4096 + rng.below(mebibyte + 1)
  }
}

fn Sharing.limit_after_read(self, held: Int) -> Size? {
  match self {
    :up_and_down => held + 65_536
    :at_random => none
    :exact => held
  }
}

fn set_and_measure(edit decoder: Decoder, limit: Size, left_before: Int) {
  if decoder.set_max_message_size(limit) is not none { fail Wrong { what: "it was dropped" } }
  held = left_before - memory_left()
  if held > limit + rounding {
    fail Wrong { what: "a decoder kept {held} bytes at a limit of {limit}" }
  }
}

fn one_message_under_a_moving_limit(sharing: Sharing) {
  tasks.isolated(limits: tasks.Limits { memory: 1024 * mebibyte }, () => {
    payload = List.filled_by(100 * mebibyte, i => u8(i % 251))
    wire = onc_rpc_format().wrap(payload, WrapOptions { max_part_size: 4092 })
    (before, deadline) = (memory_left(), Clock.monotonic() + 2s)
    var decoder = Decoder(onc_rpc_format(), 0), rng = random.new(1)
    for chunk in wire.chunks(4096) {
      set_and_measure(edit decoder, sharing.limit_before_read(decoder.buffered(), edit rng), before)
      events = decoder.feed(chunk)
      if Clock.monotonic() > deadline { fail Wrong { what: "a moving limit took over 2 s" } }
      if events is [:message(message)] and message.payload == payload { return }
      if sharing.limit_after_read(decoder.buffered()) is some(limit) {
        set_and_measure(edit decoder, limit, before)
      }
    }

    fail Wrong { what: "a moving limit lost the message" }
  })
}

// Returns how long 400 decoders take to read a message of 1 MiB each, a part at a time in turn.
fn time_in_turns(limit_for: fn(Int) -> Size) -> Duration {
  wire = onc_rpc_format().wrap(List.filled(mebibyte, u8(7)), WrapOptions { max_part_size: 1024 })
  var decoders = List.filled(400, Decoder(onc_rpc_format(), 0)), tally = Tally {}
  start = Clock.monotonic()
  for part in wire.chunks(4 + 1024) {
    for edit decoder in decoders {
      _ = decoder.set_max_message_size(limit_for(decoder.buffered()))
      tally.feed(edit decoder, part, mebibyte)
    }
  }

  if tally != (Tally { messages: 400, payload_bytes: 400 * mebibyte }) {
    fail Wrong { what: "taking turns gave {tally}" }
  }

  Clock.monotonic() - start
}

// A limit that leaves no spare room tempts a buffer to grow by just what it needs. The allocator
// can do that in place for one decoder, but has to copy if many take turns.
fn many_decoders_under_rising_limits() {
  // The allocator remaps large blocks without copying, until it has freed one that's as large.
  large = mqtt_format().wrap(List.filled(16 * mebibyte, u8(7)))
  _ = Decoder(mqtt_format(), large.size).feed(large)

  steady = time_in_turns(_ => mebibyte)
  rising = time_in_turns(held => held + 1024)
  if rising > steady * 20 {
    fail Wrong { what: "rising limits took {rising}, against {steady}" }
  }
}

fn timed<E>(name: Str, run: fn() fails E) fails E {
  start = Clock.monotonic()
  run()
  Console.print("{name}: {Clock.monotonic() - start}")
}

fn main() {
  format = Format(Layout { length_size: 4, more_bit: MoreBit { byte: 0, bit: 7 } })
  timed("5 million messages of 32 bytes", () => many_small_messages(format))
  timed("100 MiB in parts of 100 bytes", () => one_message_in_small_parts(format))
  timed("8 GiB skipped", () => skip_eight_gibibytes(format))
  timed("33 MiB held, and then freed", () => memory_stops_at_the_limit(format))
  timed("33 MiB under a falling limit", () => memory_follows_a_falling_limit(format))
  timed("40 MiB dropped when memory is short", () => drop_when_memory_is_short())
  timed("1 MB in a copy", () => filtered_decoder_keeps_to_its_limit(1_000_000, 900_000))
  timed("33 MiB in a copy", () => {
    filtered_decoder_keeps_to_its_limit(33 * mebibyte, 32 * mebibyte + 4096)
  })

  for sharing in Sharing.all {
    timed("100 MiB, limit {sharing.name}", () => one_message_under_a_moving_limit(sharing))
  }

  timed("400 decoders under rising limits", () => many_decoders_under_rising_limits())

  for length_form in [LengthForm.base_128, :short_or_long] {
    more_bit = MoreBit { byte: 1, bit: 0 }
    varying = Format(Layout { length_form, length_size: 5, header_size: 2, more_bit })
    timed("5 million messages, {length_form.name}", () => many_small_messages(varying))
    timed("100 MiB in parts, {length_form.name}", () => one_message_in_small_parts(varying))
  }

  timed("256 MiB in one MQTT frame", () => largest_mqtt_frame())
  timed("4 GiB skipped in one LDAP frame", () => skip_largest_ldap_frame())
}
