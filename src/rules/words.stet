// Whatever people write in their own words has to say something.
import unicode

// False if the text has only white space and Unicode's default-ignorable characters.
pub fn is_visible(text: Str) -> Bool {
  not unicode.trim_where(text, c => c.is_space() or unicode.is_default_ignorable(c)).is_empty()
}
