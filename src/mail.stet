// What one change to a studio has to tell its players. The rules write it, and the state delivers
// it once they've finished.

pub data Letter { to: Text, text: Text }

pub data Mail { letters: List<Letter> = [] }

// `text` is one or more lines, without the last line's ending.
pub fn Mail.tell(edit self, name: Str, text: Str) {
  @letters.push(Letter { to: name, text: "{text}\n" })
}

pub fn Mail.tell_all(edit self, names: [Text], text: Str) {
  for name in names { @tell(name, text) }
}
