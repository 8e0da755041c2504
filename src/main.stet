// market --listen HOST:PORT [--data DIR]
//
// Market on the Water, a trading game that's played over TCP, a line at a time.
import cli
import net
import system
import tasks
import server/listener
import server/saved_state
import ./state { database }
import ./talk

data Options is cli.Cli {
  listen: net.Address,  // where players connect
  data: cli.File?,      // the folder that the town is saved in (data by default)
}

fn serve(options: Options) {
  has_listened = listener.serve(
    options.listen.host,
    options.listen.port,
    talk.options,
    port => Console.line("listening on {options.listen.line_with_port(port)}"),
    connection => talk.handle_connection(edit connection),
    talk.send_goodbye,
  )
  if not has_listened { tasks.quit(1) }
}

fn main() {
  system.private_file_modes()
  options = cli.read<Options>("market")
  folder: Path = options.data?.path() else "data"
  with saved_state.Store = database.open_in(folder) { database.upkeep().run(() => serve(options)) }
}
