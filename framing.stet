// Cuts a byte stream into whole messages by a length header that you describe.
//
// A frame is a header and then a payload. Describe the header with a `Layout`, and make a `Format`
// of it, whose `wrap` turns a message into bytes to send.

pub module

// The peer chooses every byte that's decoded, so no index or sum may be left to a run-time check.
must not panic

part header, wrap
