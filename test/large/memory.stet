// A build may keep spare capacity where a test doesn't, so these repeat tests/memory.tests at a
// real size.
import framing { Decoder, Format, TooLarge, WrapOptions }
import ./harness {
  Tally, Wrong, chunk_size, filler, measure_heap, mebibyte, mqtt_format, parts_format, rounding,
  timed,
}

pub fn run() {
  timed("33 MiB held, and then freed", () => memory_stops_at_the_limit(parts_format()))
  timed("33 MiB under a falling limit", () => memory_follows_a_falling_limit(parts_format()))
  timed("40 MiB dropped when memory is short", () => drop_when_memory_is_short())
  timed("1 MB in a copy", () => filtered_decoder_keeps_to_its_limit(1_000_000, 900_000))
  timed("33 MiB in a copy", () => {
    filtered_decoder_keeps_to_its_limit(33 * mebibyte, 32 * mebibyte + 4096)
  })
}

// One message fills a limit that's just over a power of two, and the next is a byte too long.
fn memory_stops_at_the_limit(format: Format) {
  limit = 33 * mebibyte
  options = WrapOptions { max_part_size: mebibyte }
  wires = [limit, limit + 1].map(size => format.wrap(List.filled(size, u8(7)), options))
  measure_heap(1024 * mebibyte, heap => {
    var decoder = Decoder(format, limit)
    for wire in wires {
      var most = 0
      for chunk in wire.chunks(chunk_size) {
        _ = decoder.feed(chunk)
        most = max(most, heap.used())
      }

      kept = heap.used()
      if (most - limit).abs() > rounding or kept.abs() > rounding {
        fail Wrong { what: "a decoder took {most} bytes, and kept {kept}" }
      }

      decoder.finish()
    }
  })
}

// A message of 33 MiB has a capacity of 64. The limit falls with each of its last 100,000 bytes,
// which would take many minutes if each change copied it, and the last change drops it.
fn memory_follows_a_falling_limit(format: Format) {
  size = 33 * mebibyte
  wire = format.wrap(List.filled(size, u8(7)), WrapOptions { max_part_size: mebibyte / 2 })
  measure_heap(1024 * mebibyte, heap => {
    var decoder = Decoder(format, 1 << 56), tally = Tally {}
    tally.feed(edit decoder, wire[..wire.size - 100_001], size + format.header_size)
    for left in reverse 1..=100_000 {
      limit = size + left - 2
      tally.feed(edit decoder, [7], size + format.header_size)
      if decoder.set_max_message_size(limit) is not none { tally.too_large += 1 }
      held = heap.used()
      if held > (if limit < size { 0 } else { limit }) + rounding {
        fail Wrong { what: "a decoder kept {held} bytes at a limit of {limit}" }
      }
    }

    tally.feed(edit decoder, wire.last_items(1) + format.wrap("next"), 0)
    decoder.finish()
    if tally != (Tally { messages: 1, payload_bytes: 4, too_large: 1 }) {
      fail Wrong { what: "a falling limit gave {tally}" }
    }
  })
}

// The task has enough for the message, but not for a second copy of the 40 MiB that have arrived.
fn drop_when_memory_is_short() {
  header: List<u8> = [0x30, 0x80, 0x80, 0x80, 0x20]
  zeros = List.filled(mebibyte, u8(0))
  for limit in [48 * mebibyte, 0, 40 * mebibyte - 1, 40 * mebibyte, 64 * mebibyte - 1] {
    measure_heap(99 * mebibyte, heap => {
      var decoder = Decoder(mqtt_format(), 64 * mebibyte), tally = Tally {}
      tally.feed(edit decoder, header, header.size)
      for _ in 0..40 { tally.feed(edit decoder, zeros, 40 * mebibyte + header.size) }
      if decoder.set_max_message_size(limit) != (TooLarge { header, min_size: 64 * mebibyte }) {
        fail Wrong { what: "a limit of {limit} gave the wrong report" }
      }

      kept = heap.used()
      if decoder.buffered() != header.size or kept.abs() > rounding {
        fail Wrong { what: "a limit of {limit} kept {kept} bytes" }
      }

      for _ in 0..24 { tally.feed(edit decoder, zeros, header.size) }
      tally.feed(edit decoder, [0xc0, 0], 0)
      decoder.finish()
      if tally != (Tally { messages: 1 }) { fail Wrong { what: "dropping gave {tally}" } }
    })
  }
}

// Filtering a list copies the decoders in it, and a copied buffer has no spare capacity.
fn filtered_decoder_keeps_to_its_limit(limit: Size, filtered_at: Size) {
  payload = filler(limit)
  wire = mqtt_format().wrap(payload)
  measure_heap(1024 * mebibyte, heap => {
    var decoders: List<Decoder> = [Decoder(mqtt_format(), limit)]
    for chunk in wire[..filtered_at].chunks(4096) { _ = decoders[0].feed(chunk) }
    decoders = decoders.filter(decoder => decoder.needed() > 0)
    for chunk in wire[filtered_at..wire.size - 1].chunks(4096) { _ = decoders[0].feed(chunk) }
    held = heap.used()
    if (held - limit).abs() > rounding { fail Wrong { what: "a copy took {held} bytes" } }
    if not (decoders[0].feed(wire.last_items(1)) is [:message(found)]
        and found.payload == payload) {
      fail Wrong { what: "a copy lost its message" }
    }
  })
}
