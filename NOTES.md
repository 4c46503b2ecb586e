# Notes

## Open questions about the spec
- **Does "counts itself" mean the length field, or the whole header?** Real protocols do both, so `Counts` offers both.
- **Is the size limit for a part, or for the joined message?** It's for the joined payload, without headers, since that's what is buffered. A message of exactly the limit is delivered.
- **Which header does a message in several parts come with?** Its last part's. Keeping the first one as well would take a second header's worth of buffer.
- **Does the bound on buffered bytes cover the peak during a call?** It's taken to mean what a decoder holds between calls. A buffer that grows or is trimmed may briefly keep its old block, and returned events are the caller's. Avoiding the first would mean reserving memory on a header's word alone.
- **How exact is rule 14, if a limit leaves next to nothing to spare?** It can't hold to the byte along with rule 15. One block with no spare room may be copied for every read, which made 400 decoders 85 times slower, and several blocks need a list of them. So a message that a moving limit has split into pieces takes up to 3 KiB beyond its bytes, whatever the limit is. That's counted with the allocator's rounding. A limit that never changes never splits one.

## Rules that must always hold
1. I get the same messages, in the same order, however the stream is cut into chunks.
2. What I wrap comes out at the other end byte for byte, even if it travelled in several parts.
3. A message over my limit is reported once, none of it is delivered, and the next one is read correctly.
4. A decoder never holds more than my limit plus one header, the widest that the layout allows. That's the limit that I set last.
5. If I read as many bytes as the decoder says it needs, I never wait for a byte beyond the current message.
6. A stream is only called clean if it ended between two messages.
7. Nothing that a peer sends can crash or hang my program.
8. Every length that I send is as narrow as it can be, also where it counts itself.
9. I get the same payloads whatever allowed widths a peer chooses for its lengths.
10. Changing my limit never puts a decoder out of step with its stream.
11. If I change my limit between messages, the rest of the stream is read just as a new decoder with that limit would read it.
12. My program can say `must not panic` and `must terminate`, whichever calls and layouts it uses.
13. Dropping a message never needs more memory than its report.
14. Between calls, a decoder reserves no more than my last limit plus one header, even if it's a copy.
15. However I move the limit, reading takes time in proportion to the bytes and the calls.

## Other rules
- Empty messages and empty parts are allowed, and a message may have any number of parts.
- A length is malformed if it would be wider than the widest, if its number is over 2^64 - 1, or if it's short or long and begins with 128. It's reported at the first byte that shows that, with the header's bytes up to and including that one. One that's too small to count its header is reported at the header's end.
- Until a header is complete, the decoder needs the fewest bytes that could complete it.
- After a length that's malformed or too small to count its own header, the decoder reports it once, ignores all later bytes and needs 0. Messages before it are still delivered. The earlier parts of an unfinished one aren't, and are freed at once.
- A stream that ends inside a length, between two parts, or in a message that's being skipped, is cut short.
- `finish` changes nothing, so a decoder can still be fed after it.
- Wrapping fills every part but the last, and only an empty message gets an empty frame.
- The header bytes that are given for wrapping are filled out with zeros and read as a header. Its length is replaced, whatever its width and number, and the bytes before and after it are kept.
- Wrapping fails if that length is malformed, or else if the given bytes run past that header's end. Both come ahead of a payload that's too long.
- A layout whose length, at its widest, can't count its header and one byte of payload is refused.
- A layout whose widest header would be over 2^56 bytes is refused.
- A length that varies has a widest of 1 to 10 bytes in base 128, or 1 to 9 if it's short or long, and can't hold the bit for continued parts.
- A decoder reserves memory as payload arrives, and not when a header announces it. It keeps none between messages.
- The limit can be set at any point, and judges each header that's completed afterward, with the message's earlier parts. A partly read message carries on if what it has announced is within the new limit. Otherwise it's freed at once, and skipped.
- A message that a lower limit drops is reported with a whole header: by the call that sets the limit if a part's payload is being read, or else at the next part's header, even if the limit has been raised again by then. If that header never comes, the cut-short end or the bad length is the only report.
- No new limit brings back a message that's being skipped, or a decoder that has met a bad length.
