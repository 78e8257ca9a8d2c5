// What a pupil can be called.
import unicode

pub const longest_name = 30

pub type Name = Text where 1 <= it.char_count() <= longest_name

// A name as a child would read it off a slip, without its case, its spacing or its hidden letters.
pub fn as_read(name: Str) -> Text {
  printed = name.chars.list().filter(letter => not unicode.is_default_ignorable(letter))
  unicode.name_key(unicode.nfkc(Text.from_chars(printed)).words().list().join(" "))
}
