// Runs the town's clock, which stands still while nobody is connected.
import tasks
import server/rules
import ./presence
import ./state { database }

pub fn run(turn_length: Duration) {
  while tasks.sleep(turn_length) is :woke {
    connected = presence.connected()
    if connected.is_empty() { continue }
    database.change(rules.no_caller(), (state, _) => state.play_turn(connected)) catch failure {
      Log.line("can't save a turn: {failure}")
    }
  }
}
