// Computer presenters: how they get and give up their seats, and how they play.
import server/scenarios { wait }
import /src/computer { Style }
import ./helpers { can_start, is_refused, join, join_and_type, receive, send, with_server }

with scenarios

test "a computer takes the lowest free number, and the last to arrive makes room for a person" {
  with_server(() => {
    join_and_type("ann", ["invite"; 5])
    expect is_refused("ann", "invite")
    stayers = "In the studio: ann, careful-1, careful-3, careful-4, careful-5"
    expect send("ann", "dismiss careful-2") == "careful-2 has left. {stayers}.\n{can_start}"
    expect send("ann", "invite sunny") == "sunny-2 walks in. {stayers}, sunny-2.\n{can_start}"

    _ = receive("bob")
    expect is_refused("bob", "join ann") and receive("ann") == ""
    arrival = "bob walks in. {stayers}, bob.\n{can_start}"
    expect join("bob") == arrival
    expect receive("ann") == "sunny-2 has left. {stayers}.\n{can_start}{arrival}"
    opening = send("bob", "start")
    expect opening.contains("=== ROUND 1 OF 6 ===") and opening.contains("Your jacket is orange")
  })
}

test "computers come and go only between contests, at the word of anyone with a seat" {
  with_server(() => {
    _ = receive("visitor")
    for line in ["invite", "dismiss careful-1", "join careful-1"] {
      expect is_refused("visitor", line)
    }

    for name in ["ann", "bob"] { _ = join(name) }
    _ = send("ann", "invite")
    _ = receive("bob")
    for line in ["invite clever", "dismiss bob", "dismiss careful-2", "dismiss"] {
      expect is_refused("ann", line)
    }

    left = send("bob", "dismiss careful-1")
    expect left.starts_with("careful-1 has left. In the studio: ann, bob.\n")
    expect receive("ann") == left and is_refused("ann", "start")

    _ = send("ann", "invite")
    expect send("ann", "start").contains("=== ROUND 1 OF 3 ===")
    expect is_refused("ann", "invite") and is_refused("ann", "dismiss careful-1")
  })
}

test "no computer makes room during a contest" {
  with_server(() => {
    join_and_type("ann", ["invite"; 5])
    _ = send("ann", "start")
    expect join("bob").contains("Sorry: That studio is on air.") and receive("ann") == ""
  })
}

test "a contest goes on until the last person leaves, and then the studio is gone" {
  with_server(() => {
    join_and_type("ann", ["invite"])
    _ = join("bob")
    _ = send("bob", "start")
    _ = send("ann", "quit")
    expect receive("bob") == """
      ann has left.
      Dead air: ann gives no forecast.
      careful-1 is on air.
      careful-1 (green) says: Ashby 64%, Corfe 0%, Dover 36%, Elgin 76%.
      YOUR TURN. Type 'forecast A C D E', each town's % chance of rain. [180s]

      """

    _ = send("bob", "quit")
    expect join("cy").contains("cy walks in. In the studio: cy.\n")
  })
}

// The announced and final chances in this presenter's row of the results.
fn changes(results: Str, name: Str) -> Text {
  row = results.lines().last_where(line => line.starts_with("{name} (")) else panic("no such row")
  row.words().list()[2..6].join(" ")
}

fn learned_most(name: Str, amount: Int) -> Text {
  "Learned the most: {name}, who beat their own map by {amount} percentage points.\n"
}

test "one person can play a round with two computers, who move with no wait" {
  with_server(() => {
    _ = join("ann")
    expect send("ann", "invite") == """
      careful-1 walks in. In the studio: ann, careful-1.
      Waiting for 1 more presenter. Type 'invite' to add a computer presenter.

      """

    _ = send("ann", "invite stubborn\nstart")
    expect send("ann", "forecast 47 0 27 79") == """
      ann (red) says: Ashby 47%, Corfe 0%, Dover 27%, Elgin 79%.
      careful-1 is on air.
      careful-1 (green) says: Ashby 64%, Corfe 0%, Dover 36%, Elgin 76%.
      stubborn-2 is on air.
      stubborn-2 (blue) says: Ashby 81%, Corfe 0%, Dover 53%, Elgin 53%.

      Announced                Ashby    Corfe    Dover    Elgin
      ann (red)                  47%       0%      27%      79%
      careful-1 (green)          64%       0%      36%      76%
      stubborn-2 (blue)          81%       0%      53%      53%

      IN PRIVATE: Type 'revise A C D E' to change your chances, or 'keep'. [180s]
      careful-1 has locked in.
      stubborn-2 has locked in.

      """

    results = send("ann", "revise 81 0 53 79")
    expect changes(results, "careful-1") == "64>72 0>0 36>44 76>77"
    expect changes(results, "stubborn-2") == "81>81 0>0 53>53 53>53"
    expect results.contains(learned_most("ann", 60))
  })
}

test "computers play a whole contest, are ranked and judged, and stay for the next" {
  with_server(() => {
    join_and_type("ann", ["invite", "invite stubborn", "start"])
    first = send("ann", "forecast 47 0 27 79\nkeep")
    expect changes(first, "careful-1") == "64>72 0>0 36>44 76>77"
    expect first.contains(learned_most("careful-1", 17))
    wait(170s)
    expect receive("ann") == ""

    opening = send("ann", "next")
    expect opening.count(" is ready.") == 1 and opening.count(" says: ") == 2
    expect opening.ends_with("each town's % chance of rain. [180s]\n")
    wait(178s)
    second = send("ann", "forecast 22 27 67 45\nkeep")
    expect changes(second, "careful-1") == "22>31 31>40 18>42 45>45"
    expect second.starts_with("ann (red) says") and second.contains(learned_most("careful-1", 42))

    third = send("ann", "next\nforecast 0 0 67 61\nkeep")
    expect changes(third, "careful-1") == "60>60 40>40 34>50 50>55"
    expect third.contains(learned_most("careful-1", 21))
    ending = third.cut_text("=== FINAL STANDINGS ===").1 else panic("the contest didn't end")
    expect ["ann", "careful-1", "stubborn-2"].all(name => ending.contains(". {name} "))
    expect ending.contains("Most overconfident: stubborn-2 and ann, 2 times.\n")
    expect ending.contains(learned_most("careful-1", 80))
    expect ending.ends_with("In the studio: ann, careful-1, stubborn-2.\n{can_start}")
    expect send("ann", "start").contains("=== ROUND 1 OF 3 ===")
  })
}

test "careful goes by what was announced, and not by a revision, and sunny goes by neither" {
  with_server(() => {
    join_and_type("ann", ["invite sunny", "INVITE Careful", "start"])
    heard = send("ann", "forecast 100 100 0 0")
    expect heard.contains("sunny-1 (green) says: Ashby 32%, Corfe 0%, Dover 18%, Elgin 38%.")
    expect heard.contains("careful-2 (blue) says: Ashby 81%, Corfe 0%, Dover 53%, Elgin 53%.")

    results = send("ann", "revise 47 0 27 79")
    expect changes(results, "sunny-1") == "32>32 0>0 18>18 38>38"
    expect changes(results, "careful-2") == "81>90 0>50 53>53 53>53"
    expect results.contains("""


      Overconfident: sunny-1 said 18% for Dover, where the true odds were 53%.
      Learned the most: nobody.
      """)
  })
}

test "a person who runs out of time among computers still gets the whole time to revise" {
  with_server(() => {
    join_and_type("ann", ["invite", "invite stubborn", "start"])
    wait(181s)
    expect receive("ann").ends_with("[180s]\ncareful-1 has locked in.\nstubborn-2 has locked in.\n")
    wait(177s)
    expect receive("ann") == ""
    wait(4s)
    results = receive("ann")
    expect changes(results, "careful-1") == "64>72 0>0 36>44 76>76"
    expect results.contains("ann (red)                    -        -        -        -        0")
    expect results.contains(learned_most("careful-1", 16))
  })
}

test "a computer opens the first round if whoever invited it has left" {
  with_server(() => {
    join_and_type("ann", ["invite stubborn", "invite sunny"])
    _ = join("bob")
    _ = send("ann", "quit")
    opening = send("bob", "start")
    expect opening.contains("stubborn-1 (red) says: Ashby 47%, Corfe 0%, Dover 27%, Elgin 79%.")
    expect opening.ends_with("each town's % chance of rain. [180s]\n")
  })
}

test "the help has both commands for computers, and the rules have each style" {
  with_server(() => {
    help = send("visitor", "help")
    expect help.contains("\ninvite [STYLE] ") and help.contains("\ndismiss NAME ")
    expect send("visitor", "rules").contains("\n  {each(Style.all).name.pad_end(10)}announces ")
  })
}
