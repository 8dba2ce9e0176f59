// The sets of characters that size headings and a scheme's conditions are both scanned with.

pub const digits = ascii_set("0123456789")
pub const digits_and_point = ascii_set("0123456789.")
pub const letters = ascii_set_where(c => c is 'a'..='z' | 'A'..='Z')
