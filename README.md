# framing
Cuts a byte stream into whole messages by a length header that you describe. SPEC.md says what it has to do.
