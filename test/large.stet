// Runs streams of a real size through the package, and prints how long each one takes.
import framing { Decoder, Format, Layout, MoreBit, WrapOptions }
import runtime
import tasks

const chunk_size = 64 * 1024
const mebibyte = 1 << 20

data Wrong { what: Text }
data Tally { messages: Int = 0, payload_bytes: Int = 0, too_large: Int = 0 }

fn Tally.feed(edit self, edit decoder: Decoder, bytes: [u8], most_buffered: Int) {
  for chunk in bytes.chunks(chunk_size) {
    for event in decoder.feed(chunk) {
      match event {
        :message(message) => {
          @messages += 1
          @payload_bytes += message.payload.size
        }
        :too_large(_) => @too_large += 1
        :bad_length(_) => fail Wrong { what: "a length was refused" }
      }
    }

    if decoder.buffered() > most_buffered { fail Wrong { what: "too much was buffered" } }
  }
}

fn many_small_messages(format: Format) {
  var wire = List<u8>(), decoder = Decoder(format, 32), tally = Tally {}
  for _ in 0..10_000 { format.wrap_into(edit wire, [7; 32]) }
  for _ in 0..500 { tally.feed(edit decoder, wire, 32 + format.header_size) }
  decoder.finish()
  if tally != (Tally { messages: 5_000_000, payload_bytes: 160_000_000 }) {
    fail Wrong { what: "small messages gave {tally}" }
  }
}

// This would take hours if each part copied the ones before it.
fn one_message_in_small_parts(format: Format) {
  payload = List.filled_by(100 * mebibyte, i => u8(i % 251))
  var decoder = Decoder(format, payload.size)
  events = decoder.feed(format.wrap(payload, WrapOptions { max_part_size: 100 }))
  if not (events is [:message(message)] and message.payload == payload) {
    fail Wrong { what: "the parts weren't joined" }
  }
}

// Four parts of the largest size that the format allows, and then a message that fits.
fn skip_eight_gibibytes(format: Format) {
  zeros = List.filled(mebibyte, u8(0))
  var decoder = Decoder(format, 1000), tally = Tally {}
  for first_byte in [u8(0xff), 0xff, 0xff, 0x7f] {
    tally.feed(edit decoder, [first_byte, 0xff, 0xff, 0xff], format.header_size)
    for _ in 0..2047 { tally.feed(edit decoder, zeros, format.header_size) }
    tally.feed(edit decoder, zeros[1..], format.header_size)
  }

  tally.feed(edit decoder, format.wrap("next"), 0)
  decoder.finish()
  if tally != (Tally { messages: 1, payload_bytes: 4, too_large: 1 }) {
    fail Wrong { what: "skipping gave {tally}" }
  }
}

fn memory_left() -> Int {
  runtime.read(:memory_left) else fail Wrong { what: "the heap isn't being counted" }
}

// A build may keep spare room where a test doesn't, so this repeats tests/memory.tests at a real
// size. One message fills a limit that's just over a power of two, and the next is a byte too long.
fn memory_stops_at_the_limit(format: Format) {
  limit = 33 * mebibyte
  rounding = 8192  // A build counts small blocks a few at a time.
  tasks.isolated(limits: tasks.Limits { memory: 1024 * mebibyte }, () => {
    wires = [limit, limit + 1].map(size => format.wrap(List.filled(size, u8(7)), WrapOptions {
      max_part_size: mebibyte,
    }))

    before = memory_left()
    var decoder = Decoder(format, limit)
    for wire in wires {
      var most = 0
      for chunk in wire.chunks(chunk_size) {
        _ = decoder.feed(chunk)
        most = max(most, before - memory_left())
      }

      kept = before - memory_left()
      if (most - limit).abs() > rounding or kept.abs() > rounding {
        fail Wrong { what: "a decoder took {most} bytes, and kept {kept}" }
      }

      decoder.finish()
    }
  })
}

fn timed<E>(name: Str, run: fn() fails E) fails E {
  start = Clock.monotonic()
  run()
  Console.print("{name}: {Clock.monotonic() - start}")
}

fn main() {
  format = Format(Layout { length_size: 4, more_bit: MoreBit { byte: 0, bit: 7 } })
  timed("5 million messages of 32 bytes", () => many_small_messages(format))
  timed("100 MiB in parts of 100 bytes", () => one_message_in_small_parts(format))
  timed("8 GiB skipped", () => skip_eight_gibibytes(format))
  timed("33 MiB held, and then freed", () => memory_stops_at_the_limit(format))
}
