// Laws about several calls, each stated on a function that makes them. This file has no
// "pub module" line, so the package's users can't import it.
import ./framing {
  Decoder, Event, Format, Outcome, WrapOptions, message_is_read, outcome, outcomes, read_stream,
  reports,
}

// All that a caller can see of a decoder after it has read some chunks.
pub data Received { events: List<Event>, needed: u64, is_clean: Bool, buffered: Int }

pub spec fn Received.outcomes(self) -> [Outcome] {
  outcomes(@events) + [Outcome.end(Int(@needed), @is_clean)]
}

// What a decoder reports depends only on the stream, and not on how it's cut. The chunks have these
// sizes, as far as the stream goes, and one more has whatever is left.
pub fn receive(format: Format, limit: Size, stream: [u8], chunk_sizes: [Size]) -> Received {
  claim result.outcomes() == read_stream(format, limit, stream)
  claim result.buffered <= limit + format.header_size

  var decoder = Decoder(format, limit), events = List<Event>(), at = 0
  for size in chunk_sizes {
    invariant read_stream(format, limit, stream) == outcomes(events) + decoder.future(stream[at..])

    end = min(at + size, stream.size)
    events.append(decoder.feed(stream[at..end]))
    at = end
  }

  events.append(decoder.feed(stream[at..]))
  is_clean = {
    decoder.finish()
    true
  } catch _ {
    false
  }

  Received { events, needed: decoder.needed(), is_clean, buffered: decoder.buffered() }
}

// From end to end: two messages are wrapped and cut into any chunks. Each is delivered if it's
// within the limit and reported if it isn't, whatever became of the other, and the end is clean.
pub fn send_two(
  format: Format,
  options: WrapOptions,
  limit: Size,
  first: [u8],
  second: [u8],
  chunk_sizes: [Size],
) -> Received {
  claim fails == (format.cannot_wrap(first, options) or format.cannot_wrap(second, options))
  claim if succeeds {
    result.is_clean
      and result.events.size == 2
      and reports(outcome(result.events[0]), first, limit)
      and reports(outcome(result.events[1]), second, limit)
  }

  first_wire = format.wrap(first, options)
  second_wire = format.wrap(second, options)
  proof message_is_read(format, limit, first_wire, first, second_wire)
  proof message_is_read(format, limit, second_wire, second, [])
  receive(format, limit, first_wire + second_wire, chunk_sizes)
}
