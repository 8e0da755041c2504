// Runs the town's clock. It stands still while nobody is connected, unless the lake is full, since
// then nobody new can come until a turn has hauled out an absent trader.
import tasks
import server/rules
import ./presence
import ./state { database }

pub fn run(turn_length: Duration) {
  while tasks.sleep(turn_length) is :woke {
    connected = presence.connected()
    if connected.is_empty() and not database.state().is_lake_full() { continue }
    database.change(rules.no_caller(), (state, _) => state.play_turn(connected)) catch failure {
      Log.line("can't save a turn: {failure}")
    }
  }
}
