// Which names a binder may have, and which titles a document may.

part of bundle

import unicode

// The name is the binder's own, or else it's visible, is plain text on one line, and doesn't look
// like another's.
spec fn Bundle.may_be_named(self, binder: BinderId, name: Str) -> Bool {
  seen = appearance(name)
  is_free = every other in @binders { other.id == binder or appearance(other.name) != seen }
  is_good = seen != "" and not has_controls(name)
  0 <= binder < @binders.size and (name == name_of(@binders, binder) or (is_good and is_free))
}

// Returns the name as it's to be kept, if that binder may have it. The binder may be a new one.
fn Bundle.read_binder_name(self, binder: BinderId, name: [u8]) -> Text fails Problem {
  text = read_name(name)

  // Update instructions call a binder by its name.
  if has_controls(text) { fail :bad_name }
  seen = appearance(text)
  if @binders.any(other => other.id != binder and appearance(other.name) == seen) {
    fail :duplicate_binder
  }

  text
}

// Returns a name or a title, trimmed. They come in as bytes, since text that isn't UTF-8 would stop
// the caller's process.
fn read_name(name: [u8]) -> Text fails Problem {
  text = unicode.trim(name.utf8() else fail :bad_name)
  if appearance(text).is_empty() { fail :bad_name }
  text
}

// Whether it has a line break or a control character, which could make part of a sentence print as
// another.
fn has_controls(name: Str) -> Bool {
  name.chars.any(c => unicode.category(c) is :control | :line_separator | :paragraph_separator)
}

const blank_braille_cell: Char = '\u{2800}'

// What a reader sees of a name. Pasted text often has ligatures, no-break spaces and invisible
// characters.
fn appearance(name: Str) -> Text {
  var visible = ""
  for c in name.chars {
    is_invisible = unicode.is_default_ignorable(c) or unicode.category(c) == :control
    if c.is_space() or c == blank_braille_cell {
      visible.push(' ')
    } else if not is_invisible {
      visible.push_char(c)
    }
  }

  unicode.words(unicode.nfkc(visible)).join(" ")
}
