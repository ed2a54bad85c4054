// Whoever has a seat in a studio.
import ./computer { Style }

pub type Member = person(Text) | computer(style: Style, number: Int)

// A person's name can't have a hyphen, so it's never a computer's.
pub fn Member.name(self) -> Text {
  match self {
    :person(name) => name
    :computer(style, number) => "{style.name}-{number}"
  }
}

// This is none for a person.
pub fn Member.style(self) -> Style? {
  if self is :computer(style, _) { style } else { none }
}
