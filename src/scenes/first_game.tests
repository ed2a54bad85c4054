// The first game that README.md shows.
import server/scenarios
import ./helpers { receive, send, with_server }

with scenarios

const readme: [u8] = embed "../../README.md"

// The indented lines of that section. Those that the player types begin with "> ".
fn transcript() -> List<Text> {
  text = readme.utf8_lossy()
  rest = text.cut_text("## A first game\n").1 else panic("README.md has a first game")
  rest.cut_text("\n## ").0
    .lines()
    .filter_map(line => line.strip_prefix("    ").map(shown => "{shown}"))
}

// The lines that aren't blank, less what README.md says depends on the weather.
fn without_weather(text: Str) -> List<Text> {
  var lines = List<Text>(), is_in_moved_map = false
  for line in text.lines() {
    if line.starts_with("Announced>final") { is_in_moved_map = false }
    if is_in_moved_map or line.is_empty() or line.starts_with("The weather") { continue }
    has_points = line.count(">") == 4
    lines.push(if has_points { line[..line.size - "   Points    Total".size] } else { line })
    is_in_moved_map = line == "=== THE STORMS MOVE ==="
  }

  lines
}

test "the first game in README.md runs as shown" {
  with_server(() => {
    var heard = receive("ann"), shown = ""
    for line in transcript() {
      if line.strip_prefix("> ") is some(typed) {
        heard.add(send("ann", typed))
      } else {
        shown.add("{line}\n")
      }
    }

    expect heard.contains("Learned the most") and without_weather(heard) == without_weather(shown)
  })
}
