test "the standings go by points, and a tie is shared" {
  standings = [
    Standing { name: "ann", points: 900 },
    Standing { name: "bob", points: 1200 },
    Standing { name: "cat", points: 1200 },
  ]
  expect final_page(standings).starts_with("""
    === FINAL STANDINGS ===
    1. bob                   1,200
    1. cat                   1,200
    3. ann                     900

    Forecaster of the year: bob and cat!
    """)
}

expect winner_line([Standing { name: "ann" }]) == "Nobody gave a forecast that scored."
