// The course of a contest: its turns, revisions and rounds, and going on without those who leave.
import server/scenarios { close, wait }
import ./helpers {
  announce_all, cast, invite_hint, join, play_round, receive, send, start_contest, with_server,
}

with scenarios

test "a contest needs three presenters, and nobody joins it halfway" {
  with_server(() => {
    expect send("ann", "start").ends_with("Sorry: Take a seat first, with 'join NAME'.\n")
    _ = join("ann")
    _ = join("bob")
    expect send("bob", "start") == "Sorry: Waiting for 1 more presenter. {invite_hint}\n"
    expect send("bob", "forecast 1 2 3 4").starts_with("Sorry: There's no contest on.")
    _ = join("cy")
    expect send("cy", "start").contains("=== ROUND 1 OF 3 ===")
    expect send("cy", "start") == "Sorry: The contest has already started.\n"
    expect join("dan").contains("Sorry: That studio is on air.")
  })
}

test "presenters announce in turn, and hear the earlier forecasts first" {
  with_server(() => {
    expect start_contest().map(page => page.contains("YOUR TURN")) == [true, false, false]
    expect send("bob", "forecast 1 2 3 4") == "Sorry: Not now. ann is on air.\n"

    said = "ann (red) says: Ashby 10%, Corfe 20%, Dover 30%, Elgin 40%.\n"
    expect send("ann", "forecast 10 20 30 40") == "{said}bob is on air.\n"
    expect receive("bob").starts_with("{said}YOUR TURN.")
    expect send("ann", "forecast 1 2 3 4") == "Sorry: Not now. bob is on air.\n"
    expect send("cy", "look").contains("ann (red)                  10%      20%      30%      40%")
  })
}

test "everyone gets one revision, after the last announcement" {
  with_server(() => {
    _ = start_contest()
    expect send("ann", "revise 1 2 3 4").starts_with("Sorry: Not now. YOUR TURN.")
    expect announce_all(cast).all(text => text.ends_with("or 'keep'. [180s]\n"))

    expect send("bob", "revise 1 2 3 4") == "Locked: Ashby 1%, Corfe 2%, Dover 3%, Elgin 4%.\n"
    expect send("bob", each("revise 5 6 7 8", "keep", "forecast 5 6 7 8"))
      == "Sorry: Not now. You've locked in, and others are still thinking.\n"
    expect receive("ann") == "bob has locked in.\n"
    _ = send("ann", "keep")
    results = send("cy", "keep")
    expect results.contains("bob (green)               50>1     50>2     50>3     50>4")
    expect results.contains("50>50    50>50    50>50    50>50  120,000  120,000")
    expect send("cy", "revise 1 2 3 4").starts_with("Sorry: Not now.")
  })
}

test "everyone opens one round, and then the studio is free for another contest" {
  with_server(() => {
    _ = start_contest()
    expect send("ann", "next").starts_with("Sorry: Not now.")
    expect play_round(cast).ends_with("Type 'next' when you're ready for round 2. [180s]\n")
    expect send("ann", "next").ends_with("ann is ready.\n")
    expect send("ann", "next") == "Sorry: Not now. You're ready, and others are still reading.\n"
    _ = send("bob", "next")
    expect send("cy", "next").contains("Order: bob (green), cy (blue), ann (red).")

    _ = play_round(["bob", "cy", "ann"])
    for name in cast { _ = send(name, "next") }
    ending = play_round(["cy", "ann", "bob"])
    expect ending.contains("1. ann                 360,000")
    expect ending.ends_with("In the studio: ann, bob, cy.\nAnyone can type 'start' to begin.\n")

    expect join("dan").contains("dan walks in.")
    expect send("dan", "start").contains("=== ROUND 1 OF 4 ===")
  })
}

test "the turn passes over presenters who have left" {
  with_server(() => {
    _ = start_contest()
    close("bob")
    wait(1s)
    close("ann")
    expect receive("cy").starts_with("""
      bob has left.
      ann has left.
      Dead air: ann gives no forecast.
      Dead air: bob gives no forecast.
      YOUR TURN.
      """)
  })
}

test "a presenter who leaves isn't waited for, and their announcement stands" {
  with_server(() => {
    _ = start_contest()
    _ = announce_all(cast, "10 20 30 40")
    _ = send("ann", "keep")
    _ = send("cy", "keep")
    close("bob")
    expect receive("cy").contains("bob (green)              10>10    20>20    30>30    40>40")
  })
}

test "the next round doesn't wait for a presenter who leaves" {
  with_server(() => {
    _ = start_contest()
    _ = play_round(cast)
    _ = send("ann", "next")
    _ = send("cy", "next")
    close("bob")
    expect receive("cy").contains("Dead air: bob gives no forecast.\nYOUR TURN.")
  })
}
