// Handles one connection. A player hears of a change only once it's on disk.
import codec
import error
import net
import tasks
import server/listener
import server/rate
import server/rules
import ./presence { Player, Presence }
import ./protocol
import ./refusal { Refusal }
import ./state { database, State }
import ./views

const max_line_size = 256
const joins_per_address = rate.Rate { name: "joins", n: 200, per: 1h }
const lines_per_player = rate.Rate { name: "lines", n: 5, burst: 40 }

// How long a displaced connection may take over a write. A live one needs no time at all.
const parting_time = 50ms

const greeting = """
  Market on the Water
  Type `join NAME` to get a canoe, or `resume NAME KEY` to return to yours.
  """

pub const options: listener.Options = listener.Options { shutdown_timeout: 4s }

pub fn handle_connection(edit connection: listener.Connection) {
  // A connection acts only for a name that it has just joined under, or has given the key of.
  claim before State.resume(_, name) { State.is_key_of(_, name, _) returned true }
  claim before respond(name, _) {
    State.join(_, name, _) returned _ or State.is_key_of(_, name, _) returned true
  }

  // It displaces another only once its own join or resume has gone through.
  claim before Player.admit(admitted) {
    (State.join(_, admitted.name, _) returned _ or State.resume(_, admitted.name) returned _)
      and change returned _
  }

  // Before each line, it makes sure that it hasn't been displaced.
  claim before respond(name, _) {
    last Presence.is_admitted(trader, _) returned true and trader == name
  }

  connection.send("{greeting}\n")
  (player, welcome) = sign_in(edit connection) else return
  farewell = play(edit connection, player, welcome)
  connection.send(farewell)
}

// Returns what's left to send. By then the connection no longer counts as one of the trader's.
fn play(edit connection: listener.Connection, take player: Player, welcome: Str) -> Text {
  player.admit()
  name = player.name
  var first_unread = database.state().noticeboard.next_number
  var unsent =
    "{welcome}\n{views.look(database.state().town, name)}\nType `help` to learn how to play.\n"
  connection.idle_timeout = 30m
  while player.can_act() {
    line =
      next_line(edit connection, player, replace(edit unsent, ""), edit first_unread) else continue
    if not player.can_act() { break }
    reply = (respond(name, line) catch refusal { "! {refusal.reason}" }) else return "Goodbye.\n"
    unsent = "{reply}\n"
  }

  connection.write_timeout = parting_time
  "{unsent}! You've signed in elsewhere. Goodbye.\n"
}

// Sends the reply and any news, and waits for a line. Returns none if more news comes first, or if
// the connection is displaced. That cuts short every wait here, even for a client that isn't
// reading.
fn next_line(
  edit connection: listener.Connection,
  player: Player,
  reply: Str,
  edit first_unread: Int,
) -> List<u8>? {
  tasks.cancel_when(
    () => {
      connection.send(reply + take_notices(player.name, edit first_unread))
      watch = database.watch(state => state.noticeboard.next_number > first_unread) catch _ {
        fail listener.EndReason.aborted
      }

      connection.mark_idle()
      line =
        connection.read_line_or(max_line_size, watch.key, () => watch.is_due()) else return none
      slow_down(edit connection, player.name)
      line
    },
    () => {
      player.wait_until_displaced()
      _ = tasks.sleep(parting_time)
    },
  ) catch reason {
    if player.can_act() { fail reason }
    none
  }
}

fn take_notices(name: Str, edit first_unread: Int) -> Text {
  saved = database.state()
  saved.noticeboard.read_from(replace(edit first_unread, saved.noticeboard.next_number), name)
}

// Holds back a player who sends lines faster than anyone could type them.
fn slow_down(edit connection: listener.Connection, name: Str) {
  while not rate.spend(lines_per_player, name, 1) {
    connection.flush()
    if tasks.sleep(200ms) is not :woke { fail listener.EndReason.draining }
  }
}

// Returns none if the player is leaving.
fn respond(name: Str, line: [u8]) -> Text? {
  claim before State.show(_, viewer, _) { viewer == name }
  claim before State.perform(_, actor, _) { actor == name }

  match protocol.parse(line) {
    :view(view) => database.state().show(name, view)
    :action(action) => change(state => state.perform(name, action))
    :quit => none
  }
}

// Returns the player and their welcome, or none if the connection should be closed.
fn sign_in(edit connection: listener.Connection) -> (Player, Text)? {
  loop {
    connection.mark_idle()
    line = connection.read_line(max_line_size).utf8_lossy().lower_ascii()
    match line.words().list() {
      [] | ["help"] => connection.send("{greeting}\n")
      ["join", name] => {
        (player, key) = join(name, connection.source()) catch refusal {
          connection.send("! {refusal.reason}\n")
          continue
        }

        return (player, "Welcome, {name}. To come back later, type: resume {name} {key}")
      }
      ["resume", name, key] => {
        if not database.state().is_key_of(name, key) {
          connection.send("! That name and key don't match.\n")
          return none
        }

        slow_down(edit connection, name)
        player = presence.enter(name)  // This comes first, so no turn takes the trader for absent.
        change(state => state.resume(name)) catch refusal {
          connection.send("! {refusal.reason}\n")
          return none
        }

        return (player, "Welcome back, {name}.")
      }
      // The client may be speaking another protocol, so its later lines mustn't run as commands.
      else => {
        connection.send("! Begin with `join NAME` or `resume NAME KEY`.\n")
        return none
      }
    }
  }
}

// Returns the new player, and their key.
fn join(name: Str, address: u64) -> (Player, Text) {
  // A key is 128 random bits, so nothing that others know helps them to guess it.
  claim before State.join(_, _, key) {
    any Random.bytes(size) returned bytes { size == 16 and key == codec.hex(bytes) }
  }

  if not rate.spend(joins_per_address, "{address}", 1) {
    fail Refusal("Too many traders have joined from your address. Try again later.")
  }

  key = codec.hex(Random.bytes(16))
  change(state => state.join(name, key))
  (presence.enter(name), key)
}

// Runs `apply` on a draft of the State, which is saved unless it fails.
fn change<T: Copy + Owned>(apply: pure fn(edit State) -> T fails Refusal uses nothing) -> T {
  database.change(rules.no_caller(), (state, _) => apply(edit state)) catch error.Error(failure) {
    Log.line("can't save a change: {failure}")
    if failure.had_no_effect() {
      fail Refusal("The server couldn't save that. Try again later.")
    }

    fail Refusal("The server had trouble saving that, so it may or may not have happened.")
  }
}

pub fn send_goodbye(socket: net.Conn, reason: listener.EndReason) {
  match reason {
    :full => _ = Net.write(socket, "! The server is full.\n")
    :idle => _ = Net.write(socket, "! You've been silent for too long. Goodbye.\n")
    :too_long => _ = Net.write(socket, "! That line is too long. Goodbye.\n")
    :draining => _ = Net.write(socket, "! The server is stopping. Goodbye.\n")
    :stopped(_) | :closed | :aborted => {}
  }
}
