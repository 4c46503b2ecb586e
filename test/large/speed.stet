// Reading takes time in step with the bytes and the calls, however the limit moves.
import framing { Decoder, Format, Layout, LengthForm, MoreBit, WrapOptions }
import random
import ./harness {
  HeapMeter, Tally, Wrong, filler, measure_heap, mebibyte, mqtt_format, onc_rpc_format,
  parts_format, rounding, timed,
}

pub fn run() {
  timed("5 million messages of 32 bytes", () => many_small_messages(parts_format()))
  timed("100 MiB in parts of 100 bytes", () => one_message_in_small_parts(parts_format()))
  for length_form in [LengthForm.base_128, :short_or_long] {
    more_bit = MoreBit { byte: 1, bit: 0 }
    varying = Format(Layout { length_form, length_size: 5, header_size: 2, more_bit })
    timed("5 million messages, {length_form.name}", () => many_small_messages(varying))
    timed("100 MiB in parts, {length_form.name}", () => one_message_in_small_parts(varying))
  }

  for sharing in Sharing.all {
    timed("100 MiB, limit {sharing.name}", () => one_message_under_a_moving_limit(sharing))
  }

  timed("400 decoders under rising limits", () => many_decoders_under_rising_limits())
}

fn many_small_messages(format: Format) {
  var wire = List<u8>(), decoder = Decoder(format, 32), tally = Tally {}
  for _ in 0..10_000 { format.wrap_into(edit wire, [7; 32]) }
  for _ in 0..500 {
    tally.feed(edit decoder, wire, 32 + format.widest_header_size)
  }

  decoder.finish()
  if tally != (Tally { messages: 5_000_000, payload_bytes: 160_000_000 }) {
    fail Wrong { what: "small messages gave {tally}" }
  }
}

// This would take hours if each part copied the ones before it.
fn one_message_in_small_parts(format: Format) {
  payload = filler(100 * mebibyte)
  var decoder = Decoder(format, payload.size)
  events = decoder.feed(format.wrap(payload, WrapOptions { max_part_size: 100 }))
  if not (events is [:message(message)] and message.payload == payload) {
    fail Wrong { what: "the parts weren't joined" }
  }
}

// How a server that shares out its free memory might set the limit around each read of 4096 bytes.
// The message always fits.
type Sharing = up_and_down | at_random | exact

fn Sharing.limit_before_read(self, held: Int, edit rng: random.Rng) -> Size {
  match self {
    :up_and_down | :exact => 1 << 30
    :at_random => held + 4096 + rng.below(mebibyte + 1)
  }
}

fn Sharing.limit_after_read(self, held: Int) -> Size? {
  match self {
    :up_and_down => held + 65_536
    :at_random => none
    :exact => held
  }
}

fn set_and_measure(edit decoder: Decoder, limit: Size, heap: HeapMeter) {
  if decoder.set_max_message_size(limit) is not none { fail Wrong { what: "it was dropped" } }
  held = heap.used()
  if held > limit + rounding {
    fail Wrong { what: "a decoder kept {held} bytes at a limit of {limit}" }
  }
}

fn one_message_under_a_moving_limit(sharing: Sharing) {
  payload = filler(100 * mebibyte)
  wire = onc_rpc_format().wrap(payload, WrapOptions { max_part_size: 4092 })
  measure_heap(1024 * mebibyte, heap => {
    deadline = Clock.monotonic() + 2s
    var decoder = Decoder(onc_rpc_format(), 0), rng = random.new(1)
    for chunk in wire.chunks(4096) {
      set_and_measure(edit decoder, sharing.limit_before_read(decoder.buffered(), edit rng), heap)
      events = decoder.feed(chunk)
      if Clock.monotonic() > deadline { fail Wrong { what: "a moving limit took over 2 s" } }
      if events is [:message(message)] and message.payload == payload { return }
      if sharing.limit_after_read(decoder.buffered()) is some(limit) {
        set_and_measure(edit decoder, limit, heap)
      }
    }

    fail Wrong { what: "a moving limit lost the message" }
  })
}

// Returns how long 400 decoders take to read a message of 1 MiB each, a part at a time in turn.
fn time_in_turns(limit_for: fn(Int) -> Size) -> Duration {
  wire = onc_rpc_format().wrap(List.filled(mebibyte, u8(7)), WrapOptions { max_part_size: 1024 })
  var decoders = List.filled(400, Decoder(onc_rpc_format(), 0)), tally = Tally {}
  start = Clock.monotonic()
  for part in wire.chunks(4 + 1024) {
    for edit decoder in decoders {
      _ = decoder.set_max_message_size(limit_for(decoder.buffered()))
      tally.feed(edit decoder, part, mebibyte)
    }
  }

  if tally != (Tally { messages: 400, payload_bytes: 400 * mebibyte }) {
    fail Wrong { what: "taking turns gave {tally}" }
  }

  Clock.monotonic() - start
}

// A limit that leaves no spare capacity tempts a buffer to grow by just what it needs. The
// allocator can do that in place for one decoder, but has to copy if many take turns.
fn many_decoders_under_rising_limits() {
  // The allocator remaps large blocks without copying, until it has freed one that's as large.
  large = mqtt_format().wrap(List.filled(16 * mebibyte, u8(7)))
  _ = Decoder(mqtt_format(), large.size).feed(large)

  steady = time_in_turns(_ => mebibyte)
  rising = time_in_turns(held => held + 1024)
  if rising > steady * 20 {
    fail Wrong { what: "rising limits took {rising}, against {steady}" }
  }
}
