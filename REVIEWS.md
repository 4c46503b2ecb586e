# Reviews

## 2027-01-06: independent review
**Tried**
- Read the code and every claim against the spec, and README.md against the claims. A planted bad index and a planted endless loop each failed `stet prove`.
- 200,000 random layouts, streams, chunkings and wrappings through an optimized build, against answers built separately in Python. None differed.
- A real `psql` as the peer, on loopback. It accepted the wrapped replies, and its 70 kB query was skipped between two that were delivered.
- The README's example, in a new project that added the package, through to a release.
- Peak memory, at limits from 320 KiB to 258 MiB.

**Bugs, both fixed**
1. A peer could hang a caller who followed the README's advice to feed what's `needed()` until `finish()` succeeds. With a one-byte length that counts itself, bit 7 for parts and a limit of 3, the stream `85 01 02 03 04 00 09` should stop that loop at the bad length. It spun forever.
2. After a bad length, the earlier parts of a message stayed in memory, up to the limit, though they could never be delivered. With that layout, `83 01 02 00` left 2 bytes held, and should leave none.

**For the owner to decide.** Each was tried, and is left as it is.
- A message in parts has only its last part's header, and parts' headers aren't compared. A part of type A and then one of type B arrive as one message of type B. That loses the type in a protocol that only puts it in the first part. Keeping or checking the first header would take the bound to the limit plus two headers.
- The peak during a call isn't bounded. A growing buffer passed the limit by up to about 2 MiB, at a limit of 4 MiB. One `feed` of 1 MiB of empty one-byte frames returned 74 MiB of events, which `feed_until_event` avoids.
- Any number of empty parts is allowed, so only the caller's deadline ends a message that a peer keeps open. A cap on parts would be a limit that the spec doesn't give.
- The end of a skipped message is no event, so a caller who switches protocols there needs the README's loop. That loop could be a method of `Decoder`.
