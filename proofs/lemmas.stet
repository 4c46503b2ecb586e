part of framing

// If the bytes before a cut start a message, and those after it go on with it, so do all of them.
proof fn parts_join(
  format: Format,
  wire: [u8],
  payload: [u8],
  wire_cut: Int,
  payload_cut: Int,
  is_whole: Bool,
) {
  require 0 <= wire_cut <= wire.size, 0 <= payload_cut <= payload.size
  require format.are_parts(wire[..wire_cut], payload[..payload_cut], false)
  require format.are_parts(wire[wire_cut..], payload[payload_cut..], is_whole)
  decreases wire_cut

  claim format.are_parts(wire, payload, is_whole)

  if wire_cut > 0 {
    size = format.announced_size(wire[..format.header_size])
    end = format.header_size + size
    parts_join(format, wire[end..], payload[size..], wire_cut - end, payload_cut - size, is_whole)
  }
}
