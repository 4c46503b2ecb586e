// The largest frames and messages are delivered or skipped, with no more held than is allowed.
import framing { Decoder, Format, Layout, WrapOptions }
import ./harness { Tally, Wrong, mebibyte, mqtt_format, parts_format, timed }

pub fn run() {
  timed("8 GiB skipped", () => skip_eight_gibibytes(parts_format()))
  timed("256 MiB in one MQTT frame", () => largest_mqtt_frame())
  timed("4 GiB skipped in one LDAP frame", () => skip_largest_ldap_frame())
}

// Four parts of the largest size that the format allows, and then a message that fits.
fn skip_eight_gibibytes(format: Format) {
  zeros = List.filled(mebibyte, u8(0))
  var decoder = Decoder(format, 1000), tally = Tally {}
  for first_byte in [u8(0xff), 0xff, 0xff, 0x7f] {
    tally.feed(edit decoder, [first_byte, 0xff, 0xff, 0xff], format.header_size)
    for _ in 0..2047 { tally.feed(edit decoder, zeros, format.header_size) }
    tally.feed(edit decoder, zeros[1..], format.header_size)
  }

  tally.feed(edit decoder, format.wrap("next"), 0)
  decoder.finish()
  if tally != (Tally { messages: 1, payload_bytes: 4, too_large: 1 }) {
    fail Wrong { what: "skipping gave {tally}" }
  }
}

// The most that an MQTT frame can carry is delivered whole, and a byte more is refused.
fn largest_mqtt_frame() {
  mqtt = mqtt_format()
  var payload = List.filled(256 * mebibyte - 1, u8(7))
  events = Decoder(mqtt, payload.size).feed(mqtt.wrap(payload, WrapOptions { header: [0x30] }))
  if not (events is [:message(message)]
      and message.header == [0x30, 0xff, 0xff, 0xff, 0x7f]
      and message.payload == payload) {
    fail Wrong { what: "the largest MQTT frame wasn't delivered" }
  }

  payload.push(7)
  _ = mqtt.wrap(payload) catch :payload_too_long(268_435_455) { return }
  fail Wrong { what: "a payload that's too long for MQTT was wrapped" }
}

// The most that an LDAP frame can announce, and then a message that fits.
fn skip_largest_ldap_frame() {
  ldap = Format(Layout { length_at: 1, length_form: :short_or_long, length_size: 5 })
  zeros = List.filled(mebibyte, u8(0))
  var decoder = Decoder(ldap, 1000), tally = Tally {}
  tally.feed(edit decoder, [0x30, 0x84, 0xff, 0xff, 0xff, 0xff], ldap.widest_header_size)
  for _ in 0..4095 { tally.feed(edit decoder, zeros, ldap.widest_header_size) }
  tally.feed(edit decoder, zeros[1..] + ldap.wrap("next"), ldap.widest_header_size)
  decoder.finish()
  if tally != (Tally { messages: 1, payload_bytes: 4, too_large: 1 }) {
    fail Wrong { what: "skipping gave {tally}" }
  }
}
