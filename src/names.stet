// Decides which names and headings match, however they were typed.

import printf
import unicode

// `text` is safe to print. Names that read alike have the same `key`, so compare only that.
pub type Name { pub readonly text: Text, pub readonly key: Text }

// This is none if the text looks empty.
pub fn Name.of(typed: Str) -> Name? {
  key = key_of(typed)
  if key.is_empty() { none } else { Name { text: printf.replace_control_chars(typed), key } }
}

// Ignores case, invisible characters, and the kind of space, apostrophe or dash.
fn key_of(name: Str) -> Text {
  var visible = ""
  for c in name.chars {
    if not unicode.is_default_ignorable(c) { visible.push_char(c) }
  }

  key = unicode.name_key(unicode.words(visible).join(" "))
  if key.is_ascii() { key } else { with_plain_lookalikes(key) }
}

// Turkish pairs i with İ and ı with I, so all four are one letter. `key` is in lower case, where İ
// is an i with a dot among the marks that follow it.
fn with_plain_lookalikes(key: Str) -> Text {
  var plain = "", is_on_i = false
  for c in unicode.nfd(key).chars {
    if c is not '\u{300}'..='\u{36f}' { is_on_i = c is 'i' | 'ı' }
    match c {
      '\u{307}' if is_on_i => {}
      'ı' => plain.push('i')
      '‘' | '’' => plain.push('\'')
      '\u{2010}'..='\u{2014}' => plain.push('-')
      else => plain.push_char(c)
    }
  }

  plain
}

// A heading also ignores whether anything parts its words.
pub fn heading_key(heading: Str) -> Text {
  key_of(heading).replace(" ", "").replace("-", "").replace("_", "")
}
