// The words of refusals, which src/model.tests doesn't have.
import server/scenarios
import ./helpers { can_start, join_and_type, receive, send, with_server }

with scenarios

test "a visitor is told what's wrong with their name" {
  with_server(time_limit: "3s", () => {
    _ = receive("visitor")
    expect send("visitor", "join") == "Sorry: Type 'join NAME', or 'join NAME STUDIO'.\n"
    expect send("visitor", "join a-b") == "Sorry: A name is 1 to 12 letters (a-z) or digits.\n"
    expect send("visitor", "join nobody")
      == "Sorry: The results use 'nobody' to mean no one. Pick another name.\n"
  })
}

test "between contests, a player is told why a command is refused" {
  with_server(time_limit: "3s", () => {
    join_and_type("ann", ["invite"; 5])
    expect send("ann", "invite") == "Sorry: The studio is full.\n"
    expect send("ann", "invite clever")
      == "Sorry: Type 'invite sunny', 'invite stubborn' or 'invite careful'.\n"
    expect send("ann", "dismiss ann")
      == "Sorry: No computer presenter in this studio has that name.\n"
    expect send("ann", "keep") == "Sorry: There's no contest on. {can_start}"
  })
}

test "on air, a presenter is told why a command is refused, and keeps their turn" {
  with_server(time_limit: "3s", () => {
    join_and_type("ann", ["invite", "invite", "start"])
    expect send("ann", "forecast 1 2 3")
      == "Sorry: Give four chances, one for each town, such as 70 5 40 90.\n"
    expect send("ann", "forecast 1, 2, 3, 4")
      == "Sorry: A chance is a whole percentage, from 0 to 100.\n"
    expect send("ann", "why leeds")
      == "Sorry: Type 'why TOWN', with one of Ashby, Corfe, Dover, Elgin.\n"
    expect send("ann", "dismiss careful-1")
      == "Sorry: Computers come and go only between contests.\n"
    expect send("ann", "forecast 1 2 3 4").starts_with("ann (red) says: Ashby 1%,")
  })
}
