// Everything that's saved.
import sha256
import server/saved_state
import server/store
import ./actions
import ./days
import ./hulls { Hull }
import ./lake { Landing }
import ./news { News }
import ./protocol { Action, View }
import ./refusal { Refusal }
import ./town { Town }
import ./views

const max_accounts = 100_000

const new_canoe = Hull {
  kind: :trader,
  square: lake.parse_square("I2") else panic("that's a square"),
  cowries: 60,
}

data Account { key_hash: [u8; 32] }

pub type State {
  pub readonly town: Town = days.found_town(),
  accounts: store.Table<Text, Account> = store.Table(max_rows: max_accounts),
}

pub State is store.Tables

pub State is saved_state.Stored {
  fn rules(before: State, after: State, edit tx: saved_state.Tx) {
    keys_are_kept = after.accounts.all_changes(
      before.accounts,
      (_, earlier, later) => earlier is none or earlier?.key_hash == later?.key_hash,
    )
    tx.guard_rule("a trader's name never passes to someone else", keys_are_kept)
  }
}

pub const database = saved_state.Database<State>.new()

// ## Signing in

// A name has no digits, so it can't be mistaken for a square or a number.
fn is_name(name: Str) -> Bool { 2 <= name.size <= 12 and name.bytes.all(c => c is 'a'..='z') }

pub fn State.join(edit self, name: Str, key: Str) {
  if not is_name(name) { fail Refusal("A name is 2 to 12 letters, from a to z.") }
  if @accounts.has(name) or Landing.from_name(name) is not none {
    fail Refusal("That name is taken.")
  }

  if @accounts.size() >= max_accounts { fail Refusal("The town has no room for new traders.") }
  @accounts.insert(name, Account { key_hash: sha256.sha256(key) })
  @town.fleet.launch(name, new_canoe)
}

pub fn State.is_key_of(self, name: Str, key: Str) -> Bool {
  account = @accounts.get(name) else return false
  sha256.constant_time_eq(account.key_hash, sha256.sha256(key))
}

// ## Playing

pub fn State.show(self, name: Str, view: View) -> Text {
  match view {
    :help => views.help()
    :look => views.look(@town, name)
    :map => views.map(@town, name)
  }
}

pub fn State.perform(edit self, name: Str, action: Action) -> Text {
  var news = News {}
  actions.perform(edit @town, edit news, name, action)
}
