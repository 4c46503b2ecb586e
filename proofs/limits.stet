// What the limit can and can't change in the reading of a stream.
part of framing

// Decoders that are at the same place in a stream stay so, whatever their limits are, and whether
// or not they've dropped the current message.
proof fn decoders_end_alike(one: Decoder, other: Decoder, stream: [u8]) {
  require one.format == other.format, one.phase == other.phase, one.header == other.header
  require (one.so_far() is :nothing) == (other.so_far() is :nothing)

  claim end_alike(
    one.future(stream),
    other.future(stream),
    reports_made(other.so_far()) - reports_made(one.so_far()),
  )

  (so_far, rest) = one.at_next_header(stream)
  (other_so_far, _) = other.at_next_header(stream)
  frames_end_alike(one.format, one.joiner.limit, so_far, other.joiner.limit, other_so_far, rest)
}

// `decoders_end_alike`, from the start of a header.
proof fn frames_end_alike(
  format: Format,
  limit: Int,
  so_far: SoFar,
  other_limit: Int,
  other_so_far: SoFar,
  stream: [u8],
) {
  require (so_far is :nothing) == (other_so_far is :nothing)
  decreases stream.size

  claim end_alike(
    read_frames(format, limit, so_far, stream),
    read_frames(format, other_limit, other_so_far, stream),
    reports_made(other_so_far) - reports_made(so_far),
  )

  end = format.extent(stream)
  if stream.size < end { return }
  size = format.announced_size(stream[..end])
  if not (0 <= size <= stream.size - end) { return }
  (part, rest) = (stream[end..][..size], stream[end..][size..])
  if format.marks_last_part(stream[..end]) {
    frames_end_alike(format, limit, :nothing, other_limit, :nothing, rest)
  } else {
    other_after = after_part(other_so_far, part, other_limit)
    frames_end_alike(format, limit, after_part(so_far, part, limit), other_limit, other_after, rest)
  }
}

// `next_message_is_judged`, from the start of a header.
proof fn frames_are_judged(format: Format, limit: Size, so_far: SoFar, stream: [u8]) {
  decreases stream.size

  spec held = if so_far is :joined(payload) { payload.size } else { 0 }
  spec unlimited = read_frames(format, highest_limit, so_far, stream)
  spec limited = read_frames(format, limit, so_far, stream)
  claim if unlimited is [:message(_, payload), ..] { held <= payload.size }
  claim if held <= limit { is_judged(limited, unlimited, limit) }

  end = format.extent(stream)
  if stream.size < end { return }
  size = format.announced_size(stream[..end])
  if not (0 <= size <= stream.size - end) { return }
  (part, rest) = (stream[end..][..size], stream[end..][size..])
  if format.marks_last_part(stream[..end]) {
    frames_are_judged(format, limit, :nothing, rest)
  } else {
    frames_are_judged(format, limit, after_part(so_far, part, highest_limit), rest)
  }
}

// What the message has come to once any payload that's being read is over, and the stream from
// there.
spec fn Decoder.at_next_header(self, stream: [u8]) -> (SoFar, [u8]) {
  :in_payload(rest) = @phase else return (@so_far(), @header + stream)
  size = min(Int(rest.payload_size), stream.size)
  (if rest.is_last { :nothing } else { extended(@so_far(), stream[..size]) }, stream[size..])
}

spec fn after_part(so_far: SoFar, part: [u8], limit: Int) -> SoFar {
  if size_to_report(so_far, part.size, limit) is not none { return :dropped }
  extended(extended(so_far, []), part)
}

spec fn reports_made(so_far: SoFar) -> Int {
  if so_far is :dropped { 1 } else { 0 }
}
