// Reading what a client sends: typos, long and unfinished lines, and telnet's options.
import server/scenarios { write_bytes }
import ./helpers { invite_hint, join, make_news, receive, send, start_contest, with_server }

with scenarios

test "a typo, a blank line or a long line doesn't cost a player their seat" {
  with_server(() => {
    _ = join("ann")
    expect send("ann", "hlep").starts_with("Sorry: That isn't a command.")
    expect send("ann", " ") == ""
    expect send("ann", "x".repeat(5000)) == "Sorry: That line is too long.\n"
    expect send("ann", "help").starts_with("join NAME")
  })
}

test "a line may be 256 bytes long, and no longer" {
  with_server(() => {
    _ = receive("ann")
    expect send("ann", "help".pad_end(256) + each("", "\r")).starts_with("join NAME")
    expect send("ann", "help".pad_end(257)) == "Sorry: That line is too long.\n"
  })
}

type PieceSize = Int where 0 <= it <= 600

test "news gets through at any point in a line, and the line gets one reply once it ends" (
  sizes: [PieceSize; 3],
  has_cr: Bool,
) {
  with_server(() => {
    _ = join("ann")
    for size in sizes {
      expect write_bytes("ann", " ".repeat(size), 200ms).bytes() == ""
      news = make_news(1)
      expect receive("ann") == news
    }

    // However a long line is split, its end mustn't pass for a command.
    reply = send("ann", if has_cr { "look\r" } else { "look" })
    expect reply
      == if sizes.sum() + "look".size > 256 {
        "Sorry: That line is too long.\n"
      } else {
        "In the studio: ann.\nWaiting for 2 more presenters. {invite_hint}\n"
      }

    expect send("ann", "look").starts_with("In the studio: ann.")
  })
}

test "a presenter who's partway through a line that's too long is still told when it's their turn" {
  with_server(() => {
    _ = start_contest()
    _ = write_bytes("bob", "x".repeat(300), 200ms)
    _ = send("ann", "forecast 1 2 3 4")
    expect receive("bob").contains("YOUR TURN")
  })
}

const telnet_opening: List<u8> = [
  0xFF, 0xFB, 0x1F, 0xFF, 0xFB, 0x20, 0xFF, 0xFB, 0x18, 0xFF, 0xFD, 0x01,
]

const not_a_command = "Sorry: That isn't a command. Type 'help' for the list.\n"

// Sends bytes in pieces of this size, and returns all that arrives.
fn send_bytes(connection: Str, bytes: [u8], piece_size: Int = 1000) -> Text {
  bytes.chunks(piece_size)
    .map(piece => write_bytes(connection, piece, 200ms).bytes().utf8_lossy())
    .join("")
}

test "a telnet client's options don't spoil its first command, and aren't answered" {
  piece_size = each(1, 1000)
  with_server(() => {
    for name in ["ann", "bob"] { _ = receive(name) }
    expect send_bytes("ann", concat([telnet_opening, "join ann\r\n"]), piece_size)
      == "ann walks in. In the studio: ann.\nWaiting for 2 more presenters. {invite_hint}\n"
    expect send_bytes("bob", concat([telnet_opening, "\r\n"]), piece_size) == ""
    expect send_bytes("bob", concat(["jo", telnet_opening[..3], "in bob\r\n"]), piece_size)
      == not_a_command
  })
}

type OptionVerb = u8 where 0xFB <= it <= 0xFE
type OptionCode = u8 where it != '\n'

test "any options before a line change nothing but its length" (
  options: List<(OptionVerb, OptionCode)>,
) {
  opening = options.flat_map(((verb, code)) => [u8(0xFF), verb, code])
  with_server(() => {
    _ = join("ann")
    for line in ["", "look", " help", "dance", "look".pad_end(250), "look".pad_end(251)] {
      plain = send("ann", " ".repeat(opening.size) + line)

      // A CR just before the LF would be part of the line's ending, and not of an option.
      typed = concat([opening, line])
      ending = if typed.ends_with("\r") { "\r\n" } else { "\n" }
      expect send_bytes("ann", concat([typed, ending])) == plain
    }
  })
}

test "no other telnet sequence is understood" {
  with_server(() => {
    _ = join("ann")
    for byte in 0..=255 {
      if byte == '\n' or 0xFB <= byte <= 0xFE { continue }
      expect send_bytes("ann", concat([[0xFF, u8(byte), 0x1F], "look\n"])) == not_a_command
    }

    // A line ending can't finish an option, so it still ends its line.
    for ending in ["\n", "\r\n"] {
      expect send_bytes("ann", concat([[0xFF, 0xFB], ending])) == not_a_command
    }

    expect send_bytes("ann", concat([" ", telnet_opening, "look\n"])) == not_a_command
  })
}
