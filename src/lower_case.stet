// A heading, a title or a label doesn't begin in lower case, so ASCII text that does may be a
// sentence that wraps there. There are two tests, which differ only if the text begins with a mark.

// A mark isn't in lower case. So a line that begins "(republicado" or "- b" carries on no sentence.
pub fn begins(text: Str) -> Bool { text.trim_start().get(0) is some('a'..='z') }

const marks = ascii_set_where(byte => not byte.is_letter() and not byte.is_digit())

// This looks past any marks. It's for a phrase in the rules, whose marks the gazette may leave out,
// so that "(*) errata" and "errata" are judged alike.
pub fn begins_after_marks(text: Str) -> Bool {
  text.get(text.bytes.skip(0, marks)) is some('a'..='z')
}

test "a text that begins with a mark is in lower case only if marks are looked past" {
  (text, is_first, is_after_marks) = each(
    ("\n errata", true, true),
    ("(*) errata", false, true),
    ("(*) Errata", false, false),
    ("2a via", false, false),
    ("", false, false),
  )
  expect begins(text) == is_first and begins_after_marks(text) == is_after_marks
}
