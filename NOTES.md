# Notes

## Open questions about the spec
- **Does "counts itself" mean the length field, or the whole header?** Real protocols do both, so `Counts` offers both.
- **Is the size limit for a part, or for the joined message?** It's for the joined payload, without headers, since that's what is buffered. A message of exactly the limit is delivered.
- **Which header does a message in several parts come with?** Its last part's. Keeping the first one as well would take a second header's worth of buffer.
- **Does the bound on buffered bytes cover the peak during a call?** It's taken to mean what a decoder holds between calls. A growing buffer may briefly keep its old block, and returned events are the caller's. Avoiding the first would mean reserving memory on a header's word alone.

## Rules that must always hold
1. I get the same messages, in the same order, however the stream is cut into chunks.
2. What I wrap comes out at the other end byte for byte, even if it travelled in several parts.
3. A message over my limit is reported once, none of it is delivered, and the next one is read correctly.
4. A decoder never holds more than my limit plus one header.
5. If I read as many bytes as the decoder says it needs, I never wait for a byte beyond the current message.
6. A stream is only called clean if it ended between two messages.
7. Nothing that a peer sends can crash or hang my program.

## Other rules
- Empty messages and empty parts are allowed, and a message may have any number of parts.
- After a length that's too small to count its own header, the decoder reports it once, ignores all later bytes and needs 0. Messages before it are still delivered. The earlier parts of an unfinished one aren't, and are freed at once.
- A stream that ends between two parts, or in a message that's being skipped, is cut short.
- `finish` changes nothing, so a decoder can still be fed after it.
- Wrapping fills every part but the last, and only an empty message gets an empty frame.
- If both the header bytes and the payload are too long to wrap, the error is `:header_too_long`.
- A layout whose length can't count its header and one byte of payload is refused.
- A decoder reserves memory as payload arrives, and not when a header announces it. That stops at the limit plus one header, and it keeps none between messages.
