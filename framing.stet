// Cuts a byte stream into whole messages by a length header that you describe.
//
// A frame is a header and then a payload. A message is one frame, or several, which are its parts.
//
// Describe the header with a `Layout`, and make a `Format` of it, whose `wrap` turns a message into
// bytes to send. A `Decoder` turns the chunks that arrive back into messages. Neither does any
// input or output.

pub module

// The peer chooses every byte that's decoded, so no index or sum may be left to a run-time check,
// and no loop to chance. A user's release has to see that too, and it only goes by a `where`, a
// plain `require` or a short claim that has no spec function in it. So some facts are stated that
// way as well as by their meaning. test/release.sh fails if one is missing.
must not panic
must terminate

part layout
part format
part fixed
part varying
part wrap
part decoder
part joiner
part buffer
part growth
part meaning
part layout_meaning
part varying_meaning
part wrap_meaning
part decoder_meaning
part laws
part proofs/headers
part proofs/messages
part proofs/layouts
part proofs/limits
part proofs/varying
