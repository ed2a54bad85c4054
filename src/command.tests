expect parse("join ann") == :join("ann", "main")
expect parse("  JOIN Ann\tStudio5 ") == :join("ann", "studio5")
expect parse("join abcdefghijkl") == :join("abcdefghijkl", "main")

test "a name is short, and only letters and digits" {
  expect parse(
    "join {each("abcdefghijklm", "a:b", "a/b", "\x1b[2J", "é", "ann a/b", "a b c", "")}"
  ) fails Refusal { .. }
}

test "any line is either a command or refused" (line: Text) {
  _ = parse(line) catch refused {
    expect not refused.reason.is_empty()
    return
  }
}
