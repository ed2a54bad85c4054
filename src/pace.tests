import ./command { max_name_size }
import ./mail { Mail }
import ./studio { Settings, Studio }

test "the longest news of a coming or going is 156 bytes, which a slow reader can keep up with" {
  names = List.filled_by(6, i => "{i}".repeat(max_name_size))
  var studio = Studio(Settings { seed: none, time_limit: 1m }), mail = Mail {}
  for name in names { studio.join(edit mail, name) }
  for name in names { studio.leave(edit mail, name) }

  longest = mail.letters.map(letter => letter.text.size).max() else panic("nobody was told")
  expect longest == 156
  expect longest * 1000 / interval.ms() <= 10_000
}
