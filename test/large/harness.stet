// What the runs at a real size share.
import framing { Decoder, Format, Layout, MoreBit }
import runtime
import tasks

pub const chunk_size = 64 * 1024
pub const mebibyte = 1 << 20
pub const rounding = 8192  // A build counts the heap's small blocks a few at a time.

pub data Wrong { what: Text }
pub data Tally { messages: Int = 0, payload_bytes: Int = 0, too_large: Int = 0 }

pub fn Tally.feed(edit self, edit decoder: Decoder, bytes: [u8], most_buffered: Int) {
  for chunk in bytes.chunks(chunk_size) {
    for event in decoder.feed(chunk) {
      match event {
        :message(message) => {
          @messages += 1
          @payload_bytes += message.payload.size
        }
        :too_large(_) => @too_large += 1
        :bad_length(_) => fail Wrong { what: "a length was refused" }
      }
    }

    if decoder.buffered() > most_buffered { fail Wrong { what: "too much was buffered" } }
  }
}

pub fn mqtt_format() -> Format {
  Format(Layout { length_at: 1, length_form: :base_128, length_size: 4 })
}

pub fn onc_rpc_format() -> Format {
  Format(Layout { length_size: 4, more_bit: MoreBit { byte: 0, bit: 7, means: :last_part } })
}

// Four bytes, whose top bit says that more parts follow.
pub fn parts_format() -> Format {
  Format(Layout { length_size: 4, more_bit: MoreBit { byte: 0, bit: 7 } })
}

pub fn filler(size: Size) -> List<u8> { List.filled_by(size, at => u8(at % 251)) }

pub type HeapMeter { left_at_start: Int }

pub fn HeapMeter.used(self) -> Int { @left_at_start - memory_left() }

fn memory_left() -> Int {
  runtime.read(:memory_left) else fail Wrong { what: "the heap isn't being counted" }
}

// Runs some work in a task that has this much memory, since only such a task's heap is counted.
// Make its input beforehand, so that only the decoder is measured.
pub fn measure_heap<E: Copy>(memory: Size, work: fn(HeapMeter) fails E) {
  tasks.isolated(limits: tasks.Limits { memory }, () => {
    work(HeapMeter { left_at_start: memory_left() })
  })
}

pub fn timed<E>(name: Str, run: fn() fails E) fails E {
  start = Clock.monotonic()
  run()
  Console.print("{name}: {Clock.monotonic() - start}")
}
