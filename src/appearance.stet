// How a name looks to a reader, who can't see every character in it.
import printf
import unicode

// Returns a form that all names which look alike share, whatever their case and spacing. The
// invisible characters go first, since one may hide a space at the end of the name, or stand
// between two spaces, or between a letter and its accent.
pub fn plain(name: Str) -> Text {
  var visible = ""
  for c in name.chars {
    if not is_invisible(c) { visible.push_char(c) }
  }

  unicode.name_key(unicode.words(visible).join(" "))
}

pub fn is_blank(cell: Str) -> Bool { cell.chars.all(c => c.is_space() or is_invisible(c)) }

// A control character that's white space, such as a tab, does part two words.
fn is_invisible(c: Char) -> Bool {
  if c is '\u{0}'..='\u{1f}' | '\u{7f}'..='\u{9f}' { return not c.is_space() }
  unicode.is_default_ignorable(c)
}

// Shows each invisible character and unusual space by its code, for a message.
pub fn revealed(name: Str) -> Text {
  parts = name.char_list().map(c => {
    is_unusual = is_invisible(c) or (c.is_space() and c != ' ')
    if is_unusual { "<U+{Int(c).hex(4).upper_ascii()}>" } else { "{c}" }
  })

  printf.replace_control_chars(parts.join(""))
}
