// What the name of a person or a puzzle may be, and when two names are the same. hunt_file.tests
// checks this in every place where a hunt has a name.
import unicode

pub type Name = Text where is_name(it), "can't be blank or hold control characters"

fn is_name(text: Str) -> Bool {
  text.chars.any(char => not is_ignored(char) and not char.is_space())
    and text.chars.all(char => is_ignored(char) or not char.is_unsafe_to_print())
}

// These can't be seen, and come along when a name is pasted.
fn is_ignored(char: Char) -> Bool {
  char is '\u{ad}' | '\u{200b}'..='\u{200f}' | '\u{2060}' | '\u{feff}'
}

// Names with the same key are the same name. One person listed twice would count as fresh twice.
fn key_of(name: Name) -> Text {
  var plain = ""
  for char in name.chars {
    if not is_ignored(char) {
      plain.push_char(if char is '‘' | '’' { '\'' } else { char })
    }
  }

  unicode.name_key(unicode.words(plain).join(" "))
}

// The names in a list, which are found however they're spelled.
pub type NameIndex { positions: Map<Text, Int> = Map() }

pub fn NameIndex.new() -> NameIndex { NameIndex {} }

// Gives the name the next position. Returns false if it has one already.
pub fn NameIndex.add(edit self, name: Name) -> Bool {
  key = key_of(name)
  if @positions.has(key) { return false }
  @positions[key] = @positions.size
  true
}

pub fn NameIndex.find(self, name: Name) -> Int? { @positions.get(key_of(name)) }
