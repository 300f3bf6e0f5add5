// The names that callers choose.

// The name of a method, an action or a device. It has no capitals, spaces or letters beyond ASCII,
// so that "Phone" can't pass for a different device from "phone".
pub type Name = Text
  where is_name(it), "must be 1 to 100 of a-z, 0-9 and . _ : -, starting with a letter or a digit"

fn is_name(text: Str) -> Bool {
  text.size <= 100
    and text.bytes.first() is some('a'..='z' | '0'..='9')
    and text.bytes.all(c => c is 'a'..='z' | '0'..='9' | '.' | '_' | ':' | '-')
}

expect is_name("phone-7.a_b:c") and is_name("a".repeat(100))
expect not is_name(each("", "Phone", "phone ", "phöne", "..", "a/b", "a".repeat(101)))

// An app's own id for a user, which has to fit in one part of a path.
pub type UserId = Text
  where 1 <= it.size <= 200 and not it.has('/'), "must be 1 to 200 bytes, with no slash"

// A user's id that the server library lets through in a path, as enrolling needs. Sessions were
// saved for other ids too, so this can't be a rule of UserId.
pub type EnrollableId = UserId
  where suits_path(it), "must suit a path: no control character, lone U+FFFD, or . or .. segment"

const segment_ends = ascii_set(";\\")

fn suits_path(text: Str) -> Bool {
  text != "\u{fffd}"
    and text.bytes.all(c => c >= ' ' and c != 0x7f)
    and text.split_in(segment_ends).all(part => part != "." and part != "..")
}
