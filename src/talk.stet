// Handles one connection. A player hears of a change only once it's on disk.
import codec
import error
import net
import server/listener
import server/rate
import server/rules
import ./protocol
import ./refusal { Refusal }
import ./state { database, State }

const max_line_size = 256
const joins_per_address = rate.Rate { name: "joins", n: 200, per: 1h }

const greeting = """
  Market on the Water
  Type `join NAME` to get a canoe, or `resume NAME KEY` to return to yours.
  """

pub const options: listener.Options = listener.Options { shutdown_timeout: 4s }

pub fn handle_connection(edit connection: listener.Connection) {
  connection.send("{greeting}\n")
  name = sign_in(edit connection) else return
  connection.send("{database.state().show(name, :look)}\nType `help` to learn how to play.\n")
  play(edit connection, name)
}

fn play(edit connection: listener.Connection, name: Str) {
  connection.idle_timeout = 30m
  loop {
    connection.mark_idle()
    line = connection.read_line(max_line_size)
    reply = (respond(name, line) catch refusal { "! {refusal.reason}" })
      else return connection.send("Goodbye.\n")
    connection.send("{reply}\n")
  }
}

// Returns none if the player is leaving.
fn respond(name: Str, line: [u8]) -> Text? {
  match protocol.parse(line) {
    :view(view) => database.state().show(name, view)
    :action(action) => change(state => state.perform(name, action))
    :quit => none
  }
}

// Returns the player's name, or none if the connection should be closed.
fn sign_in(edit connection: listener.Connection) -> Text? {
  loop {
    connection.mark_idle()
    line = connection.read_line(max_line_size).utf8_lossy().lower_ascii()
    match line.words().list() {
      [] | ["help"] => connection.send("{greeting}\n")
      ["join", name] => {
        key = join(name, connection.source()) catch refusal {
          connection.send("! {refusal.reason}\n")
          continue
        }

        connection.send("Welcome, {name}. To come back later, type: resume {name} {key}\n")
        return name
      }
      ["resume", name, key] => {
        if not database.state().is_key_of(name, key) {
          connection.send("! That name and key don't match.\n")
          return none
        }

        connection.send("Welcome back, {name}.\n")
        return name
      }
      // The client may be speaking another protocol, so its later lines mustn't run as commands.
      else => {
        connection.send("! Begin with `join NAME` or `resume NAME KEY`.\n")
        return none
      }
    }
  }
}

// Returns the new trader's key.
fn join(name: Str, address: u64) -> Text {
  if not rate.spend(joins_per_address, "{address}", 1) {
    fail Refusal("Too many traders have joined from your address. Try again later.")
  }

  key = codec.hex(Random.bytes(16))
  change(state => state.join(name, key))
  key
}

// Runs `apply` on a draft of the State, which is saved unless it fails.
fn change<T: Copy + Owned>(apply: pure fn(edit State) -> T fails Refusal uses nothing) -> T {
  database.change(rules.no_caller(), (state, _) => apply(edit state)) catch error.Error(failure) {
    Log.line("can't save a change: {failure}")
    if failure.had_no_effect() {
      fail Refusal("The server couldn't save that. Try again later.")
    }

    fail Refusal("The server had trouble saving that, so it may or may not have happened.")
  }
}

pub fn send_goodbye(socket: net.Conn, reason: listener.EndReason) {
  match reason {
    :full => _ = Net.write(socket, "! The server is full.\n")
    :idle => _ = Net.write(socket, "! You've been silent for too long. Goodbye.\n")
    :too_long => _ = Net.write(socket, "! That line is too long. Goodbye.\n")
    :draining => _ = Net.write(socket, "! The server is stopping. Goodbye.\n")
    :stopped(_) | :closed | :aborted => {}
  }
}
