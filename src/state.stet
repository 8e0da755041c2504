// Everything that's saved.
import sha256
import server/saved_state
import server/store
import ./actions
import ./clock
import ./customers
import ./daybook { Daybook }
import ./days
import ./hulls { Hull }
import ./lake { Landing }
import ./news { News, Notice }
import ./noticeboard { Noticeboard }
import ./protocol { Action, View }
import ./refusal { Refusal }
import ./town { Town }
import ./views

const max_accounts = 100_000
const max_traders_afloat = 100

// How long a canoe stays on the lake after its player has disconnected.
const turns_of_grace = 12

const new_canoe = Hull {
  kind: :trader,
  square: lake.parse_square("I2") else panic("that's a square"),
  cowries: 60,
}

// A trader's canoe is either in the town's fleet, or `ashore` here.
data Account { key_hash: [u8; 32], ashore: Hull? = none }

pub type State {
  pub readonly town: Town = days.found_town(),
  accounts: store.Table<Text, Account> = store.Table(max_rows: max_accounts),
  daybook: Daybook = Daybook(),
  turns_absent: Map<Text, Int> = Map(),
  pub readonly noticeboard: Noticeboard = Noticeboard(),
}

pub State is store.Tables

pub State is saved_state.Stored {
  fn rules(before: State, after: State, edit tx: saved_state.Tx) {
    keys_are_kept = after.accounts.all_changes(
      before.accounts,
      (_, earlier, later) => earlier is none or earlier?.key_hash == later?.key_hash,
    )
    kept_keys = tx.keeps_rule("a trader's name never passes to someone else", keys_are_kept)
    proved require kept_keys

    tx.guard_rule("every proposed meeting can be reached", not after.town.has_stale_proposal())
    if not tx.skips_proof {
      proved require if before.town.can_keep_proposals() { after.town.can_keep_proposals() }
    }
  }
}

pub const database = saved_state.Database<State>.new()

// ## Signing in

// A name has no digits, so it can't be mistaken for a square or a number.
fn is_name(name: Str) -> Bool { 2 <= name.size <= 12 and name.bytes.all(c => c is 'a'..='z') }

pub fn State.join(edit self, name: Str, key: Str) {
  claim if succeeds { (old @accounts).row(name) is none }

  if not is_name(name) { fail Refusal("A name is 2 to 12 letters, from a to z.") }
  is_local = customers.names.has(name) or Landing.from_name(name) is not none
  if is_local or @accounts.has(name) { fail Refusal("That name is taken.") }

  if @accounts.size() >= max_accounts { fail Refusal("The town has no room for new traders.") }
  @launch(name, new_canoe)
  @accounts.insert(name, Account { key_hash: sha256.sha256(key) })
}

// Puts a returning trader's canoe back on the lake, if it was hauled out.
pub fn State.resume(edit self, name: Str) {
  account = @accounts.get(name) else panic("the key was checked")
  @turns_absent.swap_remove(name)
  @launch(name, account.ashore else return)
  @accounts.put(name, Account { ..account, ashore: none })
}

pub fn State.is_lake_full(self) -> Bool { @town.traders().size >= max_traders_afloat }

fn State.launch(edit self, name: Str, canoe: Hull) {
  if @is_lake_full() { fail Refusal("The lake is full. Try again later.") }
  @town.fleet.launch(name, canoe)
  @announce("{name} pushes off at {lake.label(canoe.square)}.")
}

pub fn State.is_key_of(self, name: Str, key: Str) -> Bool {
  claim result == (@accounts.row(name) is some(own) and own.key_hash == sha256.sha256(key))

  account = @accounts.get(name) else return false
  sha256.constant_time_eq(account.key_hash, sha256.sha256(key))
}

// Nothing that a player can look at depends on anyone's key, and nor does a refusal to show it.
// This is only here to be proved.
pub fn State.keeps_keys_secret(
  edit self,
  viewer: Str,
  view: View,
  owner: Str,
  other_hash: [u8; 32],
) -> Bool fails nothing {
  claim result

  account = @accounts.get(owner) else return true
  before = @show(viewer, view) catch refusal { "! {refusal.reason}" }
  @accounts.put(owner, Account { ..account, key_hash: other_hash })
  after = @show(viewer, view) catch refusal { "! {refusal.reason}" }
  before == after
}

// ## Playing

pub fn State.show(self, name: Str, view: View) -> Text {
  match view {
    :help => views.help()
    :look => views.look(@town, name)
    :map => views.map(@town, name)
    :canoes => views.price_list(@town, name)
    :offers(good) => views.open_offers(@town, name, good)
    :report(day, page) => @report(day, page)
  }
}

pub fn State.perform(edit self, name: Str, action: Action) -> Text {
  var news = News {}
  reply = actions.perform(edit @town, edit news, name, action)
  @publish(news)
  reply
}

pub fn State.play_turn(edit self, connected: Set<Text>) {
  var news = News {}
  days.play_turn(edit @town, edit news)
  @publish(news)
  @haul_out_absentees(connected)
  if @town.fleet.now == clock.dusk { @announce("Dusk falls.\n{@report(none, 1)}") }
}

fn State.haul_out_absentees(edit self, connected: Set<Text>) {
  var news = News {}
  for name in @town.traders() {
    if connected.has(name) {
      @turns_absent.swap_remove(name)
      continue
    }

    @turns_absent.increment(name)
    if @turns_absent[name] < turns_of_grace { continue }
    if not @town.fleet.hulls[name].diary.is_empty() { continue }

    @turns_absent.swap_remove(name)
    account = @accounts.get(name) else panic("every trader has an account")
    @accounts.put(name, Account { ..account, ashore: @town.haul_out(edit news, name) })
    news.announce("{name} has left the lake.")
  }

  @publish(news)
}

// ## News

fn State.report(self, day: Int?, page: Int) -> Text {
  @daybook.report(@town.day, day else @town.day, page)
}

fn State.announce(edit self, take text: Text) {
  @noticeboard.post(@town.fleet.now, Notice { reader: none, text })
}

fn State.publish(edit self, news: News) {
  @daybook.record(@town, news)
  for notice in news.notices { @noticeboard.post(@town.fleet.now, notice) }
}
