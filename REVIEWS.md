# Reviews

## 2027-01-06: independent review
**Tried**
- Read the code and every claim against the spec, and README.md against the claims. A planted bad index and a planted endless loop each failed `stet prove`.
- 200,000 random layouts, streams, chunkings and wrappings through an optimized build, against answers built separately in Python. None differed.
- A real `psql` as the peer, on loopback. It accepted the wrapped replies, and its 70 kB query was skipped between two that were delivered.
- The README's example, in a new project that added the package, through to a release.
- Peak memory, at limits from 320 KiB to 258 MiB.

**Bugs, both fixed**
1. A peer could hang a caller who followed the README's advice to feed what's `needed()` until `finish()` succeeds. With a one-byte length that counts itself, bit 7 for parts and a limit of 3, the stream `85 01 02 03 04 00 09` should stop that loop at the bad length. It spun forever.
2. After a bad length, the earlier parts of a message stayed in memory, up to the limit, though they could never be delivered. With that layout, `83 01 02 00` left 2 bytes held, and should leave none.

**For the owner to decide.** Each was tried, and is left as it is.
- A message in parts has only its last part's header, and parts' headers aren't compared. A part of type A and then one of type B arrive as one message of type B. That loses the type in a protocol that only puts it in the first part. Keeping or checking the first header would take the bound to the limit plus two headers.
- The peak during a call isn't bounded. A growing buffer passed the limit by up to about 2 MiB, at a limit of 4 MiB. One `feed` of 1 MiB of empty one-byte frames returned 74 MiB of events, which `feed_until_event` avoids.
- Any number of empty parts is allowed, so only the caller's deadline ends a message that a peer keeps open. A cap on parts would be a limit that the spec doesn't give.
- The end of a skipped message is no event, so a caller who switches protocols there needs the README's loop. That loop could be a method of `Decoder`.

## 2027-01-06: second review, after varying lengths and changing limits
**Tried**, from a separate project that added the package, in an optimized build
- 100,000 random layouts of all three forms, with 1.7 million calls, against answers that Python built along with each stream. They had padded, malformed and huge lengths, empty parts and chunks, relayed headers, and limits set at any byte, which dropped about 16,000 messages. No event, wrapping, `needed`, `buffered` or `finish` differed.
- The time for one large message under several ways of moving the limit, and for 5 million small ones with a change after each.
- The heap of a decoder that's copied, and of one whose limit is lowered.
- Not tried: real peers and JavaScript builds.

**Bugs, not fixed.** Neither gives a wrong message.
1. **A limit that follows what a decoder holds makes a message in parts take minutes.** A server might set one to share out its free memory.
   - Input: with the ONC RPC layout, wrap 200 MiB with a `max_part_size` of 4092, and feed it 4096 bytes at a time. Set the limit to 2^30 before each read, and to `buffered() + 65536` after it. The message always fits.
   - Right answer: about the 0.06 s that it takes with a steady limit. README.md says to set the limit "as often as you like", and that a limit that's set after every byte seldom copies the buffer.
   - What it did: it took 148 s. It's quadratic, with 9 s for 50 MiB and 36 s for 100.
   - One change before each read, to `buffered() + 4096` plus a random 0 to 1 MiB, took 141 s. With `buffered()` plus 1 to 8 MiB, it took 10 s. A limit that only rises, or that never goes below the whole message's size, took under a second.
2. **A decoder that's copied partway through a message goes on to take nearly twice its limit.**
   - Input: with the MQTT layout and a limit of 1,000,000, wrap a payload of that size. Feed the first 900,000 bytes, 4096 at a time, to a decoder in a list. Replace the list by `decoders.filter(d => d.needed() > 0)`, as a server would to drop its broken connections. Then feed all but the last byte.
   - Right answer: about 1,003,000 bytes of heap between calls, as without the `filter`. README.md and NOTES.md say that reserved memory stops at the limit plus one header.
   - What it did: it held 1,803,096, with the original gone, and setting the limit again freed none. At a limit of 33 MiB, copied just after 32, it held 64 MiB. `buffered()` doesn't show this, and the build gave no warning of the copy.

**For the owner to decide.** Each was tried. The first review's list still stands.
- Lowering the limit because memory is short can be what runs out of it. In a task with 100 MiB, a decoder with a limit of 64 MiB was fed 33 parts of 1 MiB. Left alone, it delivered the message. Setting its limit to 48 MiB asked for 40.5 MiB on top of the 64 in use, and the task was stopped. README.md does say that the peak isn't bounded, but short memory is one of the ticket's reasons for lowering a limit.
- A lower limit drops a partly read message that no longer fits, though the ticket says that it carries on (the open question in NOTES.md). With a one-byte length, feed `05 61`, set the limit to 4 and feed the rest. `feed` gives no event and the end is clean, so a caller who copies the README's `_ =` to such a place loses the message without a sign. Leaving out the `_ =` is a compile error.
- A message that's dropped between parts is reported late, or never. With a one-byte length and bit 7 for parts, feed `82 61 62` and set the limit to 1. If the stream ends there, it's only cut short. If the limit goes back to 100, `00` gives too large with a size of 2, which is under the limit by then.
- A limit over 2^56, such as `Int.max_value()` from a setting that means "no limit", panics in the caller's code.

## 2027-01-06: third review, of what the second left out
The code is the same, so the second review's bugs are still open.

**Tried**, from separate projects that added the package
- Releasing the README's example under each `must` line about panics or loops, against this version and three earlier ones. `stet prove deps` passes in a user's project.
- JavaScript, by `stet run --js`, and a native build: 20,000 random layouts and 374,000 steps, against answers that Python built with each stream. They had lengths around 2^31, 2^32, 2^53, 2^63 and 2^64, limits up to 2^56, and decoders that were copied or put back to an earlier copy. No answer differed.
- A real `curl` as an MQTT and an LDAP peer, on loopback, with the README's way of raising the limit. A 70 kB request was delivered after a sign-in and skipped without one, and the next was read either way. `curl` accepted wrapped replies of 20 kB.
- Eight kinds of stream under a steady limit, against the package before limits could change. They took 0.89 to 1.04 times as long.
- The time and heap of wrapping, the heap of messages that a caller keeps, 200 decoders fed in turn under rising limits, and dropping a message when memory is short.
- Not tried: the memory that a JavaScript build reserves, and Wasm.

**Bugs, not fixed.** Neither gives a wrong message.
1. **A program that says `must not panic` or `must terminate` can no longer be released with this package.** Stet's guide advises the first for any file that reads outside bytes.
   - Input: run `stet new user tool`, and in it `stet add DIR my/framing`. Remove the starter's code and tests. Make the README's first example src/main.stet, with `must not panic` after its import, and run `stet release`.
   - Right answer: a release. README.md calls it proved that no call panics or loops forever. The same program is released under either line against the package at 6c3b016, before lengths could vary, and it only uses a fixed length.
   - What it did: the release failed, with "`wrap` may panic" (varying.stet:29 and 5 other places) and "`feed` may panic" (decoder.stet:235 and 10 others). The sign-in example gets the same for `feed_until_event` and `set_max_message_size`. With `must terminate` instead, it failed at decoder.stet:131 and 171, with "Can't prove that this loop ends" and "Its author needs to fix it". Both lines already fail at 41761be.
   - No panic or hang was seen, and a release passes with `must only panic explicitly` or with no such line. The package's own `stet prove` doesn't show this, even with both lines in demo/main.stet.
2. **Lowering the limit to drop a message can run out of memory, instead of freeing it.** The second review's case was a message that carries on. Here nothing has to be kept.
   - Input: in a task with 100 MiB, make an MQTT decoder with a limit of 64 MiB. Feed `30 80 80 80 20`, which announces 64 MiB, and then 40 MiB of payload, 64 KiB at a time. Set the limit to 48 MiB.
   - Right answer: a `TooLarge` with the size 67,108,864, and the 64 MiB back. README.md says that the payload "is freed at once", and short memory is one of the ticket's reasons for lowering a limit. A limit of 0, or of a byte under 40 MiB, does just that. Left alone, the decoder delivers the message.
   - What it did: it asked for 44 MiB more, and the task was stopped with no report. Limits of exactly 40 MiB and of a byte under 64 stopped it too. README.md does leave the peak unbounded for a buffer that's trimmed, but gives no reason to expect one for a message that's dropped.

**For the owner to decide.** Each was tried. The earlier lists still stand.
- README.md says to let the current message finish by waiting for its event, but one that's being skipped has already had it. With MQTT and a limit of 5, feed `30 06 01`, and wait. `02 03 04 05 06 30 05 01 02 03 04 05` then delivers the next message under the old limit, which after a sign-out is the large one. A decoder doesn't say that it's skipping: `needed`, `buffered` and `finish` answer the same after `30 06 01` as after `30 05`.
- A message that's wrapped in parts can reserve twice its size. With the ONC RPC layout, 100 MiB in parts of 1 MiB came back holding 200 MiB of heap, and in one frame 100. No rule bounds a sender's memory.
