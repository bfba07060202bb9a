// The names of articles.
import unicode

pub type Title = Text
  where is_title(it),
    "must be one line of up to 200 characters, with a letter or a digit, and no . or .. between slashes"

// Titles that differ only in case name the same article.
pub fn key(title: Str) -> Text { unicode.name_key(title) }

fn is_title(text: Str) -> Bool {
  chars = text.char_list()
  chars.size <= 200
    and chars.any(c => unicode.is_letter(c) or unicode.is_digit(c))
    and not chars.any(c => c is '\n' | '\r' | '\t' or c.is_unsafe_to_print())
    and not has_dot_segment(text)
}

// The server refuses a path with one of these, so nobody could read the article.
fn has_dot_segment(text: Str) -> Bool {
  text.replace("\\", "/").split('/').any(segment => segment.cut(';').0 is "." | "..")
}

expect ["Ada Lovelace", "AC/DC", "1815", "東京", "é".repeat(200)].all(title => is_title(title))
expect not ["", " ", "..", "a\nb", "a\u{0}", "a".repeat(201)].any(title => is_title(title))
