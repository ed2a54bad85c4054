// A studio is where presenters gather for a contest.
import ./command { refusal }
import ./mail { Mail }

const max_presenters = 6

pub type Studio { names: List<Text> = [] }  // who is connected, in order of arrival
  claim @names.size <= max_presenters

pub fn Studio.new() -> Studio { Studio {} }

pub fn Studio.is_empty(self) -> Bool { @names.is_empty() }

pub fn Studio.join(edit self, edit mail: Mail, name: Str) {
  if @names.has(name) {
    fail refusal("Someone in that studio already has that name.")
  }

  if @names.size >= max_presenters {
    fail refusal("That studio is full. Pick another with 'join NAME STUDIO'.")
  }

  @names.push(name)
  mail.tell_each(@names, "{name} walks in. {@roll_call()}")
}

pub fn Studio.leave(edit self, edit mail: Mail, name: Str) {
  @names.retain(other => other != name)
  mail.tell_each(@names, "{name} has left. {@roll_call()}")
}

fn Studio.roll_call(self) -> Text { "In the studio: {@names.join(", ")}." }
