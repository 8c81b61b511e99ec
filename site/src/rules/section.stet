// The characters that end a host section, which holds the user name, the host and the port. The
// claims spell these out for themselves, so that a slip here can't change them too. Where the
// scheme isn't known, code asks whichever set is the less likely to let a host be named.

// These end it under every scheme.
pub const section_ends = ascii_set("/?#")

// In a web address, a backslash does too.
pub const web_section_ends = ascii_set("/?#\\")
