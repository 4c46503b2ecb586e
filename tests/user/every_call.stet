// A user's program that makes every call of the package. test/release.sh releases it.
import framing { Decoder, Format, Layout, MoreBit, WrapOptions }

must not panic
must terminate

fn make_every_call(layout: Layout) {
  format = Format(layout)
  var wire = format.wrap("hello")
  format.wrap_into(edit wire, "world")
  wire.append(format.wrap("again", WrapOptions { header: [0x30], max_part_size: 4096 }))

  var decoder = Decoder(format, max_message_size: 1024)
  (used, first) = decoder.feed_until_event(wire)
  is_dropped = decoder.set_max_message_size(5) is not none
  rest = decoder.feed(wire[used..])
  decoder.finish()
  Console.print("{first is some(:message(_))} {is_dropped} {rest.size} {decoder.buffered()}")
  Console.print("{decoder.max_message_size()} {decoder.needed()} {format.max_frame_payload()}")
}

fn main() {
  onc_rpc = Layout { length_size: 4, more_bit: MoreBit { byte: 0, bit: 7, means: :last_part } }
  mqtt = Layout { length_at: 1, length_form: :base_128, length_size: 4 }
  ldap = Layout { length_at: 1, length_form: :short_or_long, length_size: 5 }
  for layout in [onc_rpc, mqtt, ldap] {
    make_every_call(layout) catch e {
      Console.print("{e}")  // The messages of the package's failures count as calls too.
    }
  }
}
