// Turns a line that a player typed into a command.
import ./computer { Style }
import ./scoring { Forecast, Percent }
import ./town { Town, town_letter, town_names }

pub const max_name_size = 12
const default_studio = "main"

// Other players see names, so one can't hold anything that could pass for the server's own words
// or steer a terminal.
pub type Name = Text where is_name(it)

fn is_name(word: Str) -> Bool {
  1 <= word.size <= max_name_size and word.bytes.all(byte => byte.is_letter() or byte.is_digit())
}

pub type Command = join(name: Name, studio: Name) | act(Action) | rules | help | quit

// What a player can do once they have a seat.
pub type Action =
  | invite(Style)
  | dismiss(Text)
  | start
  | look
  | why(Town?)  // none for all of the towns
  | forecast(Forecast)
  | revise(Forecast)
  | keep
  | next

// Why a command wasn't carried out, in words for the player who sent it.
pub data Refusal { reason: Text }

pub fn refusal(reason: Str) -> Refusal { Refusal { reason } }

// Case doesn't matter, in commands or in names.
pub fn parse(line: Str) -> Command fails Refusal {
  lowered = line.lower_ascii()
  words = lowered.words().list()
  match words {
    ["join", name] => :join(parse_person(name), default_studio)
    ["join", name, studio] => :join(parse_person(name), parse_name(studio))
    ["join", ..] => fail refusal("Type 'join NAME', or 'join NAME STUDIO'.")
    ["invite"] => :act(:invite(:careful))
    ["invite", word] if Style.from_name(word) is some(style) => :act(:invite(style))
    ["invite", ..] => fail refusal("Type 'invite sunny', 'invite stubborn' or 'invite careful'.")
    ["dismiss", name] => :act(:dismiss(name))
    ["dismiss", ..] => fail refusal("Type 'dismiss NAME', with a computer presenter's name.")
    ["start"] => :act(:start)
    ["look"] => :act(:look)
    ["why"] => :act(:why(none))
    ["why", word] if find_town(word) is some(town) => :act(:why(town))
    ["why", ..] => fail refusal("Type 'why TOWN', with one of {town_names.join(", ")}.")
    ["forecast", ..] => :act(:forecast(parse_forecast(words[1..])))
    ["revise", ..] => :act(:revise(parse_forecast(words[1..])))
    ["keep"] => :act(:keep)
    ["next"] => :act(:next)
    ["rules"] => :rules
    ["help"] => :help
    ["quit"] => :quit
    else => fail refusal("That isn't a command. Type 'help' for the list.")
  }
}

fn parse_name(word: Str) -> Name fails Refusal {
  if not is_name(word) {
    fail refusal("A name is 1 to {max_name_size} letters (a-z) or digits.")
  }

  word
}

fn parse_person(word: Str) -> Name fails Refusal {
  if word == "nobody" {
    fail refusal("The results use 'nobody' to mean no one. Pick another name.")
  }

  parse_name(word)
}

// A town goes by its name or its first letter.
fn find_town(word: Str) -> Town? {
  for town, name in town_names {
    if word.equals_no_case_ascii(name) or word.equals_no_case_ascii(town_letter(town)) {
      return town
    }
  }

  none
}

fn parse_forecast(words: [Str]) -> Forecast fails Refusal {
  [a, b, c, d] =
    words else fail refusal("Give four chances, one for each town, such as 70 5 40 90.")
  [parse_percent(a), parse_percent(b), parse_percent(c), parse_percent(d)]
}

fn parse_percent(word: Str) -> Percent fails Refusal {
  if word.trim_suffix("%").parse_digits(10) is some(number) and Percent.of(number) is some(chance) {
    return chance
  }

  fail refusal("A chance is a whole percentage, from 0 to 100.")
}
