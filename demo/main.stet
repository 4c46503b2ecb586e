// Sends three messages in parts, and reads them back from chunks that ignore where they end.
import framing { Decoder, EndError, Format, Layout, MoreBit, WrapOptions }

fn main() {
  // The header is two bytes. Its top bit says that more parts follow, and the rest is the length.
  format = Format(Layout { length_size: 2, more_bit: MoreBit { byte: 0, bit: 7 } })

  var wire = List<u8>()
  for text in ["hello", "this one is far too long for the receiver", "still in step"] {
    format.wrap_into(edit wire, text, WrapOptions { max_part_size: 8 })
  }

  // Keep one decoder for each connection, and feed it whatever each read returns.
  var decoder = Decoder(format, max_message_size: 16)
  for chunk in wire.chunks(5) {
    for event in decoder.feed(chunk) {
      match event {
        :message(message) => Console.print("received: {message.payload.utf8_lossy()}")
        :too_large(skipped) => Console.print("skipped: at least {skipped.min_size} bytes")
        :bad_length(_) => fail EndError.bad_length  // The rest can't be read, so hang up.
      }
    }
  }

  decoder.finish()  // This fails if the stream stopped in the middle of a message.
  Console.print("the stream ended cleanly")
}
