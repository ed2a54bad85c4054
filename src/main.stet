// forecaster --listen HOST:PORT [--seed N] [--time-limit 3m]
//
// Serves The Vanishing Forecaster to plain line-by-line clients.

import cli
import net
import tasks
import server/listener
import ./contest { Contest }
import ./round { Round }
import ./seed { Seed }
import ./sky { Sky, View }
import ./state { Shared }
import ./studio { Settings }
import ./talk

type TimeLimit = Duration where it >= 1s, "has to be at least a second"

// Serves The Vanishing Forecaster, a forecasting contest for three to six players.
data Options is cli.Cli {
  listen: net.Address,         // where players connect
  seed: u64?,                  // give every contest the same maps, in place of new and secret ones
  time_limit: TimeLimit = 3m,  // how long players have for each step
}

// These are all of the ways to learn about storms, and package.stet refuses a new one. Each is
// confined to the functions whose claims say who is told or what, so that no other message can
// depend on a storm. See contest/specs/secrecy.stet.
claim never uses Sky.seen_by except [
  Contest.announce_for_computer,
  Contest.lock_in_computers,
  Contest.look,
  Contest.show_map,
  Contest.show_results,
  Contest.why,
  Round.move_weather,
]

claim never uses Sky.true_odds except [Round.move_weather, View.odds]
claim never uses Sky.move_storms except [Round.move_weather]
claim never uses Round.move_weather except [Contest.finish_round_if_locked]
claim never uses Sky.new except [Seed.deal]
claim never uses Seed.deal except [Contest.start, Contest.next_round]

// The exit code is 2 for a bad option, and 1 for any other failure.
fn main() {
  Options { listen: address, seed, time_limit } = cli.read<Options>("forecaster")
  with Shared = state.new(Settings { seed: seed.map(number => Seed(number)), time_limit }) {
    has_listened = listener.serve(
      address.host,
      address.port,
      talk.options,
      port => Console.line("listening on {address.line_with_port(port)}"),
      connection => talk.handle_connection(edit connection),
      talk.send_goodbye,
      background: state.enforce_deadlines,
    )
    if not has_listened { tasks.quit(1) }
  }
}
