# Notes

## Rules that must always hold
1. I get the same messages, in the same order, however the stream is cut into chunks. Their payloads are the same whatever allowed widths a peer chooses for its lengths.
2. What I wrap comes out at the other end byte for byte, even if it travelled in several parts.
3. Every length that I send is as narrow as it can be, also where it counts itself.
4. A message over my limit is reported once, none of it is delivered, and the next one is read correctly.
5. Between calls, a decoder neither holds nor reserves more than the limit that I set last plus one header, the widest that the layout allows, even if it's a copy. The one exception is to what's reserved: a message that a moving limit has split may take up to 3 KiB beyond its bytes, whatever the limit is.
6. Dropping a message never needs more memory than its report.
7. If I read as many bytes as the decoder says it needs, I never wait for a byte beyond the current message.
8. A stream is only called clean if it ended between two messages.
9. Changing my limit never puts a decoder out of step with its stream. After a change between messages, the rest is read just as a new decoder with that limit would read it.
10. However I move the limit, reading takes time in proportion to the bytes and the calls.
11. Nothing that a peer sends can crash or hang my program, which can be released with `must not panic` and `must terminate` whichever calls and layouts it uses.

## Other rules
- A message may be empty, and may have any number of parts. One of exactly the limit is delivered.
- A length that's too small to count its header is reported at the header's end.
- A bad length is reported once, and all later bytes are ignored. Messages before it are still delivered, but the earlier parts of an unfinished one aren't.
- `finish` changes nothing, so a decoder can still be fed after it.
- If wrapping has several problems, a malformed length in the given header comes first, then given bytes that run past that header's end, and then a payload that's too long.
- A limit that never changes never splits a message into pieces.
