# Notes

## Rules that must always hold
1. I get the same messages, in the same order, however the stream is cut into chunks. Their payloads are the same whatever allowed widths a peer chooses for its lengths.
2. What I wrap comes out at the other end byte for byte, even if it travelled in several parts.
3. Every length that I send is as narrow as it can be, also where it counts itself.
4. A message over my limit is reported once, none of it is delivered, and the next one is read correctly.
5. Between calls, a decoder neither holds nor reserves more than the limit that I set last plus one header, the widest that the layout allows, even if it's a copy. The one exception is to what's reserved: a message that a moving limit has split may take up to 3 KiB beyond its bytes, whatever the limit is.
6. Dropping a message never needs more memory than its report.
7. If I read as many bytes as the decoder says it needs, I never wait for a byte beyond the current message.
8. A stream is only called clean if it ended between two messages.
9. Changing my limit never puts a decoder out of step with its stream. After a change between messages, the rest is read just as a new decoder with that limit would read it.
10. However I move the limit, reading takes time in proportion to the bytes and the calls.
11. Nothing that a peer sends can crash or hang my program, which can be released with `must not panic` and `must terminate` whichever calls and layouts it uses.

## Other rules
- A layout is refused if its `length_size` is out of range, if its length is outside the header or its widest header would be over 2^56 bytes, if its bit is outside the header or in a length that varies, or if its length at its widest can't count a byte of payload. The error names the first of those.
- A message may be empty, and may have any number of parts. One of exactly the limit is delivered.
- A length is malformed if it would be wider than the widest, if its number is over 2^64 - 1, or if it's short or long and begins with 128. It's reported at the first byte that shows that, with the header's bytes up to and including that one. One that's too small to count its header is reported at the header's end.
- A bad length is reported once, and no new limit undoes it. Messages before it are still delivered. The earlier parts of an unfinished one aren't, and are freed at once.
- A decoder holds at most a header while it skips a message.
- If a lower limit drops a message between two parts, and the next header never comes or has a bad length, the cut-short end or the bad length is the only report.
- `finish` changes nothing, so a decoder can still be fed after it.
- Only an empty message is wrapped with an empty frame.
- If wrapping has several problems, a malformed length in the given header comes first, then given bytes that run past that header's end, and then a payload that's too long.
- A limit that never changes never splits a message into pieces.
