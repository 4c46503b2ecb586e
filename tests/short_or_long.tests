import framing { Decoder, Format, Layout, MoreBit, WrapOptions }
import ./answers { message, too_large }
import ./payloads { filler }
import ./protocols { ldap }

test "LDAP's padded lengths are read, and their first byte says how much is needed" {
  var decoder = Decoder(ldap(), 100)
  expect decoder.feed([0x30, 0x84]).is_empty()
  expect decoder.needed() == 4
  expect decoder.finish() fails :cut_short
  expect decoder.feed([0, 0, 0, 2, 'a', 'b']) == [message([0x30, 0x84, 0, 0, 0, 2], "ab")]
  expect decoder.finish() succeeds
}

test "a first byte of 128, or one that asks for more than the widest, is bad at once" {
  header = [0x30, u8(each(0x80, 0x85, 0xff))]
  var decoder = Decoder(ldap(), 100)
  expect decoder.feed(header) == [:bad_length(header)]
  expect decoder.needed() == 0 and decoder.buffered() == 0
  expect decoder.finish() fails :bad_length
}

test "the widest length can say 2^64 - 1" {
  header = concat([[0x88], [0xff; 8]])
  expect Decoder(Format(Layout { length_form: :short_or_long, length_size: 9 }), 100).feed(header)
    == [too_large(header, u64.max_value())]
}

test "an LDAP length is as narrow as it can be" {
  (size, header): (Size, List<u8>) = each(
    (127, [0x30, 0x7f]),
    (128, [0x30, 0x81, 0x80]),
    (255, [0x30, 0x81, 0xff]),
    (256, [0x30, 0x82, 1, 0]),
    (65_536, [0x30, 0x83, 1, 0, 0]),
  )

  expect ldap().wrap(filler(size), WrapOptions { header: [0x30] }) == header + filler(size)
}

test "a length that counts itself widens at each step" {
  format = Format(Layout { length_form: :short_or_long, length_size: 3, counts: :from_length })
  (size, header): (Size, List<u8>) =
    each((126, [0x7f]), (127, [0x81, 0x81]), (253, [0x81, 0xff]), (254, [0x82, 1, 1]))
  expect format.wrap(filler(size)) == header + filler(size)
  expect format.wrap(filler(65_533)) fails :payload_too_long(65_532)
}

test "a message can be relayed with the header that it came with" {
  header: List<u8> = each([0x30, 0x84, 0, 0, 0, 2], [0x30, 0x84])
  expect ldap().wrap("ab", WrapOptions { header }) == [0x30, 2, 'a', 'b']
}

test "a given header with a malformed length, or with bytes past its end, is refused" {
  expect ldap().wrap("ab", WrapOptions { header: [0x30, 0x80] }) fails :malformed_length
  expect ldap().wrap("ab", WrapOptions { header: [0x30, 0, 0] }) fails :header_too_long
}

test "the bytes that a length counts, and the bit in them, follow it at each part's width" {
  format = Format(Layout {
    length_form: :short_or_long,
    length_size: 3,
    counts: :after_length,
    header_size: 3,
    more_bit: MoreBit { byte: 2, bit: 0, means: :last_part },
  })

  expect format.wrap([7; 127], WrapOptions { header: [0, 0xaa], max_part_size: 126 })
    == concat([[0x81, 0x80, 0xaa, 0], [7; 126], [3, 0xaa, 1, 7]])
}
