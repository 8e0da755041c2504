// market --listen HOST:PORT [--data DIR] [--turn 5s]
//
// Market on the Water, a trading game that's played over TCP, a line at a time.
import cli
import net
import system
import tasks
import server/listener
import server/saved_state
import ./actions
import ./customers
import ./days
import ./fleet { Fleet }
import ./landings
import ./meetings
import ./presence { Connections, Player, Presence }
import ./state { database, State }
import ./talk
import ./ticker
import ./trading
import ./yard

// No code gets round the claims on trading, or drops an appointment without calling its meeting
// off.
claim never uses Fleet.pass_basket except [trading.trade]
claim never uses Fleet.release except [meetings.call_off]

// Time passes only in a turn, and a canoe is booked only by accepting a meeting.
claim never uses Fleet.advance except [days.play_turn]
claim never uses Fleet.begin_day except [days.play_turn, days.found_town]
claim never uses State.play_turn except [ticker.run]
claim never uses days.play_turn except [State.play_turn]
claim never uses Fleet.book except [meetings.accept]

// Launching puts a hull anywhere, with anything aboard, so it's only for arrivals and the dawn.
claim never uses Fleet.launch except [
  State.join,
  State.resume,
  customers.set_out,
  landings.open_for_the_day,
]

// A canoe is changed only by a command.
claim never uses Fleet.refit except [yard.refit]
claim never uses yard.refit except [actions.perform]

// Every command comes from a player who has signed in.
claim never uses actions.perform except [State.perform]
claim never uses State.perform except [talk.respond]
claim never uses talk.respond except [talk.handle_connection]

// Only signing in displaces a connection.
claim never uses Presence.admit except [Player.admit]
claim never uses Player.admit except [talk.handle_connection]

type TurnLength = Duration where it >= 1ms

data Options is cli.Cli {
  listen: net.Address,    // where players connect
  data: cli.File?,        // the folder that the town is saved in (data by default)
  turn: TurnLength = 5s,  // the real time that five minutes on the lake take
}

fn serve(options: Options) {
  has_listened = listener.serve(
    options.listen.host,
    options.listen.port,
    talk.options,
    port => Console.line("listening on {options.listen.line_with_port(port)}"),
    connection => talk.handle_connection(edit connection),
    talk.send_goodbye,
    background: () => ticker.run(options.turn),
  )
  if not has_listened { tasks.quit(1) }
}

fn main() {
  system.private_file_modes()
  options = cli.read<Options>("market")
  folder: Path = options.data?.path() else "data"
  with saved_state.Store = database.open_in(folder), Presence = Connections() {
    database.upkeep().run(() => serve(options))
  }
}
