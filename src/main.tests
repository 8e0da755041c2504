// These tests run the real main on a simulated network, disk and clock.
import random
import tasks
import server/rules
import server/scenarios {
  checkpoint, close, power_loss, run_command, send_sigterm, set_disk_fault, start, wait,
  write_bytes, write_bytes_until,
}
import ./state { join_with_savings }

with scenarios

fn with_server(scenario: fn()) {
  scenarios.run(main, settings: ["--listen", "127.0.0.1:8090"], scenario)
}

// Sends a line on the named connection, which stays open, and returns what arrives.
fn send(connection: Str, line: Str) -> Text {
  write_bytes(connection, "{line}\n", 1s).bytes().utf8_lossy()
}

fn receive(connection: Str) -> Text { write_bytes(connection, "", 1s).bytes().utf8_lossy() }

// Joins on a connection of the same name, and returns the line that resumes the game.
fn join(name: Str) -> Text {
  reply = send(name, "join {name}")
  rest = reply.cut_text("later, type: ").1 else panic("couldn't join")
  rest.cut('\n').0
}

test "a trader's key works after a power failure, and nobody else's does" {
  with_server(() => {
    resume_ann = join("ann")
    resume_bob = join("bob")
    power_loss()
    start([])

    theft = write_bytes("thief", "{resume_bob.replace("bob", "ann")}\n", 1s)
    expect theft.bytes().ends_with("! That name and key don't match.\n") and theft.is_closed()
    expect send("later", resume_ann).contains("Welcome back, ann.")
  })
}

test "a key that's nearly right is refused just as any other is, and what follows isn't run" {
  with_server(() => {
    resume_ann = join("ann")
    guesses: List<Text> = [
      resume_ann[..resume_ann.size - 1],
      "{resume_ann}0",
      "resume ann 0",
      "resume nobody 0",
    ]
    for i, guess in guesses {
      expect send("thief-{i}", "{guess}\ngo acadja").lines()[2..]
        == ["! That name and key don't match."]
    }

    expect send("ann", "look").contains("You're at I2, resting.")
  })
}

test "a bad name can be corrected" {
  with_server(() => {
    for name in ["a", "f4", "abcdefghijklm", "zoé"] {
      expect send("ann", "join {name}").ends_with("! A name is 2 to 12 letters, from a to z.\n")
    }

    expect send("ann", "join {each("kitchen", "afi")}") == "! That name is taken.\n"
    expect send("ann", "JOIN Ann\r").starts_with("Welcome, ann.")
  })
}

test "when several players ask for a name at once, one gets it" {
  with_server(() => {
    replies = simulate(only: [], () => tasks.map_index(3, i => send("client-{i}", "join ann")))
    expect replies.count(reply => reply.contains("Welcome, ann.")) == 1
    expect replies.count(reply => reply.contains("! That name is taken.")) == 2
  })
}

test "a stranger's protocol closes the connection, and its later lines aren't run" {
  with_server(() => {
    expect write_bytes("stranger", "EHLO there\njoin ann\n", 1s).is_closed()
    expect send("ann", "join ann").contains("Welcome, ann.")
  })
}

test "a shutdown doesn't wait for an idle player" {
  with_server(() => {
    _ = join("ann")
    since = checkpoint()
    send_sigterm()
    expect since.exit_codes() == [0]
    expect checkpoint().at - since.at < 1000
  })
}

test "a typo doesn't end the game, but quit does" {
  with_server(() => {
    _ = join("ann")
    expect send("ann", "og acadja") == "! There's no such command. Try `help`.\n"
    expect send("ann", "go acadja") == "You paddle for C2, 10 minutes away.\n"
    expect write_bytes("ann", "quit\n", 1s).is_closed()
  })
}

test "news reaches those it's for, without their asking" {
  with_server(() => {
    _ = join("ann")
    _ = join("bob")
    expect receive("ann") == "* 06:00 bob pushes off at I2.\n"

    _ = send("ann", "go acadja")
    wait(10s)
    expect receive("ann").contains("* 06:10 You reach C2.\n")
    expect not receive("bob").contains("You reach")
  })
}

test "the clock stands still while nobody is connected" {
  with_server(() => {
    resume_ann = join("ann")
    wait(10s)
    close("ann")
    wait(2m)
    expect send("later", resume_ann).contains("Day 1, 06:10.")
  })
}

// Returns the names of the traders who have joined.
fn join_crowd(size: Size) -> List<Text> {
  names = List.filled_by(size, i => "x{Char('a' + u8(i / 10))}{Char('a' + u8(i % 10))}")
  for name in names { _ = join(name) }
  names
}

test "a newcomer gets onto a full lake that everyone has left" {
  with_server(() => {
    for name in join_crowd(100) { close(name) }
    wait(2m)
    reply = send("ann", "join ann")
    expect reply.contains("Welcome, ann.")
    expect reply.contains("Day 1, 07:10.")  // The clock stopped again as soon as there was room.
  })
}

type Departure = hang_up | power_failure | restart

fn depart(names: [Text], how: Departure) {
  match how {
    :hang_up => {
      for name in names { close(name) }
      return
    }
    :power_failure => power_loss()
    :restart => send_sigterm()
  }

  start([])
}

test "absent traders hold a full lake only for their hour or their meetings, however they left" {
  set_time_limit(120s)
  with_server(() => {
    resume_ann = join("ann")
    _ = join("cy")
    close("ann")
    wait(65s)  // Her canoe is ashore by now.

    names = join_crowd(99) + ["cy"]
    have_meetings = each(false, true)
    if have_meetings {
      for pair in names.chunks(2) {
        _ = send(pair[0], "meet {pair[1]} after 09:00")
        expect send(pair[1], "accept {pair[0]}").contains("You'll meet")
      }
    }

    depart(names, each(Departure.all))
    knock: Text = each("join bob", resume_ann)
    wait(50s)
    expect send("early", knock).contains("! The lake is full.")

    // They left at about 07:25, so their hour is up in a minute, and the meetings end in two.
    wait(if have_meetings { 85s } else { 15s })
    expect send("later", knock).contains("Welcome")
  })
}

test "a flood of lines is slowed down, but all are answered" {
  with_server(() => {
    _ = join("ann")
    at_once = send("ann", "look\n".repeat(59)).count("Day 1")
    wait(10s)
    expect at_once < 50 and at_once + receive("ann").count("Day 1") == 60
  })
}

test "a flood of connections for one trader is slowed down too, but all are let in" {
  with_server(() => {
    resume_ann = join("ann")
    replies = tasks.map_index(60, i => send("ann-{i}", resume_ann))
    at_once = replies.count(reply => reply.contains("Welcome back"))
    wait(10s)
    later = tasks.map_index(60, i => receive("ann-{i}")).count(it => it.contains("Welcome back"))
    expect 40 <= at_once < 50 and at_once + later == 60
  })
}

test "when two clashing meetings are accepted at once, only one is booked" {
  with_server(() => {
    for name in ["ann", "bob", "cy"] { _ = join(name) }
    _ = send("ann", "meet bob after 12:00\nmeet cy after 12:00")
    for name in ["bob", "cy"] {
      expect receive(name).contains("ann asks to meet at I2 at 12:00.")
    }

    replies = simulate(only: [], () => tasks.map(["bob", "cy"], name => send(name, "accept ann")))
    expect replies.count(reply => reply.contains("You'll meet ann")) == 1
    expect replies.count(reply => reply.contains("! You have no proposal")) == 1
  })
}

// This runs many times, with a crash, a power loss or a bad disk at each write in turn.
test "whatever fails, a trade is kept whole and reported, or isn't made" {
  with_server(() => {
    resume_ann = join("ann")
    _ = send("ann", "buy 2 fish from acadja\ngo acadja")
    wait(5s)
    heard = simulate(() => {
      wait(5s)
      receive("ann")
    })

    seen = write_bytes("later", "{resume_ann}\nreport\n", 10s).bytes().utf8_lossy()
    was_made = seen.contains("42 cowries, and carry 2 fish")
      and seen.contains("acadja sold 2 fish to ann for 18.")
    was_not = seen.contains("60 cowries, and carry nothing") and seen.contains("Trades: 0")
    expect was_made or (was_not and not heard.contains("You buy"))
  })
}

test "an agreed meeting is still kept after a power failure" {
  with_server(() => {
    resume_ann = join("ann")
    _ = join("bob")
    _ = send("ann", "meet bob")
    _ = send("bob", "accept ann\ngo gardens")
    power_loss()
    start([])

    expect send("later", resume_ann).contains("You'll meet bob at I2 at 06:30.")
    wait(30s)
    _ = receive("later")
    seen = send("later", "look")
    expect seen.contains("Alongside: bob") and seen.contains("You're with bob until 07:00.")
  })
}

test "whatever fails, a meeting that was confirmed is booked, and never for just one party" {
  with_server(() => {
    keys = [join("ann"), join("bob")]
    _ = send("ann", "meet bob after 17:00")
    _ = receive("bob")
    heard = simulate(() => send("bob", "accept ann"))

    booked = keys.count(key => write_bytes(key, "{key}\n", 10s).bytes().contains("You'll meet"))
    expect booked == 2 or (booked == 0 and not heard.contains("You'll meet"))
  })
}

// Keeps ann looking until the lake's clock shows this time.
fn wait_for(time: Str) {
  while not send("ann", "look").contains("Day 1, {time}.") { wait(1s) }
}

test "a tow carries on after a power failure" {
  with_server(() => {
    keys = [join("ann"), join("bob")]
    for name in ["ann", "bob"] { _ = send(name, "go g2") }
    wait_for("07:00")
    _ = send("bob", "tie ann")
    _ = send("ann", "go p10")
    wait_for("07:10")
    power_loss()
    start([])

    front = send("ann-2", keys[0])
    square = front.cut_text("07:10. You're at ").1?.cut(',').0 else panic("it's not 07:10")
    expect square != "G2"
    expect send("bob-2", keys[1]).contains("07:10. You're at {square}, tied to ann.")
    wait(10s)
    expect send("ann-2", "look").contains("07:20. You're at P10, resting.")
    expect send("bob-2", "look").contains("07:20. You're at P10, tied to ann.")
  })
}

test "when two traders tie up to each other at once, one rope is tied, and it tows its owner" {
  with_server(() => {
    names: List<Text> = ["ann", "bob"]
    for name in names { _ = join(name) }
    replies =
      simulate(only: [], () => tasks.map_index(2, i => send(names[i], "tie {names[1 - i]}")))
    towed = replies.find_where(reply => reply.contains("You tie up")) else panic("nobody did")
    front = names[1 - towed]
    expect replies[1 - towed].contains("! You're in one raft")

    _ = send(front, "go c2")
    wait(10s)
    expect send(names[towed], "look").contains("You're at C2, tied to {front}.")
  })
}

fn save_rich_ann() {
  with saved_state.Store = database.open_in("data") {
    database.upkeep().run(() => {
      database.change(rules.no_caller(), (state, _) => join_with_savings(edit state, "ann", 2000))
    })
  }
}

// Earning a barge would take a day, so another program first gives ann her savings.
fn with_savings(scenario: fn()) {
  scenarios.run(
    main,
    autostart: false,
    settings: ["--listen", "127.0.0.1:8090"],
    other_programs: _ => {
      save_rich_ann() catch _ { return 1 }
      0
    },
    () => {
      expect run_command("", program: "bank").exit_code == 0
      start([])
      scenario()
    },
  )
}

test "a barge and its load are kept after a power failure" {
  with_savings(() => {
    _ = send("ann", "resume ann key\nrefit barge\nbuy 20 fish from acadja\ngo acadja")
    wait(30s)
    power_loss()
    start([])
    expect send("later", "resume ann key")
      .contains("1320 cowries, and carry 20 fish (200 of 300 kg, heavy).\nYour canoe is a barge")
  })
}

test "whatever fails, a refit is paid for and reported, or isn't made" {
  with_savings(() => {
    _ = send("ann", "resume ann key")
    heard = simulate(() => send("ann", "refit barge"))

    seen = write_bytes("later", "resume ann key\nreport\n", 10s).bytes().utf8_lossy()
    was_made = seen.contains("have 1500 cowries")
      and seen.contains("is a barge")
      and seen.contains("ann took a barge, and paid 500.")
    was_not = seen.contains("have 2000 cowries")
      and seen.contains("is a dugout")
      and not seen.contains("Refits")
    expect was_made or (was_not and not heard.contains("You take"))
  })
}

test "when two of a trader's connections ask for a skiff at once, she pays for one" {
  with_savings(() => {
    links = ["ann", "ann-2"]
    for link in links { _ = send(link, "resume ann key") }
    replies = simulate(only: [], () => tasks.map(links, link => send(link, "refit skiff")))
    expect replies.count(reply => reply.contains("You take a skiff")) == 1
    expect replies.count(reply => reply.contains("! You have a skiff already.")) == 1
    expect send("ann", "look").contains("You have 1700 cowries")
  })
}

test "a trader with two connections is still present when one closes" {
  with_server(() => {
    _ = send("second", join("ann"))
    _ = join("bob")
    close("ann")
    wait(2m)
    expect not receive("second").contains("ann has left")
    expect send("second", "look").contains("You're at I2")
  })
}

const displaced = "! You've signed in elsewhere. Goodbye.\n"

// Joins on "ann" and resumes on "ann-2" to "ann-4", and returns the line that resumes the game.
fn connect_four_times() -> Text {
  resume_ann = join("ann")
  for i in 2..=4 {
    expect send("ann-{i}", resume_ann).contains("Welcome back, ann.")
  }

  resume_ann
}

fn was_displaced(connection: Str) -> Bool {
  last = write_bytes(connection, "", 1s)
  last.bytes().ends_with(displaced) and last.is_closed()
}

fn answers(connection: Str) -> Bool { send(connection, "look").contains("You're at I2, resting.") }

test "a fifth connection displaces a trader's oldest, but only with the right key" {
  with_server(() => {
    resume_ann = connect_four_times()
    _ = join("bob")
    _ = send("ann", "buy 1 fish at 3\nmeet bob after 12:00")
    _ = send("bob", "accept ann")
    for name in ["ann", "ann-2", "ann-3", "ann-4"] { expect answers(name) }

    expect send("ann-5", "resume ann 0").ends_with("! That name and key don't match.\n")
    for name in ["ann", "ann-2", "ann-3", "ann-4"] { expect answers(name) }

    expect send("ann-6", resume_ann).contains("Welcome back, ann.")
    last = write_bytes("ann", "go gardens\n", 1s)
    expect last.bytes().ends_with(displaced) and last.is_closed()

    wait(2m)
    for name in ["ann-2", "ann-3", "ann-4", "ann-6"] { expect answers(name) }
    expect send("ann-6", "look")
      .contains("You'll meet bob at I2 at 12:00.\nYou're offering to buy 1 fish at 3.\n")
  })
}

test "a connection that quit leaves its place free, and another trader's is never displaced" {
  with_server(() => {
    _ = join("bob")
    resume_ann = connect_four_times()
    expect write_bytes("ann-2", "quit\n", 1s).bytes().ends_with("Goodbye.\n")
    expect send("ann-5", resume_ann).contains("Welcome back, ann.")
    for name in ["ann", "ann-3", "ann-4", "ann-5"] { expect answers(name) }

    for i in 6..12 { _ = send("ann-{i}", resume_ann) }
    expect answers("bob")
  })
}

test "however connections come and go, a trader's newest four answer and the rest are displaced" {
  set_time_limit(120s)
  with_server(() => {
    names: List<Text> = ["ann", "bob"]
    keys = names.map(name => join(name))
    var rng = random.new(each(0..4)), open: List<List<Text>> = [["ann"], ["bob"]]
    for step in 0..40 {
      (who, link) = (rng.below(2), "link-{step}")
      edit own = open[who]
      match rng.below(7) {
        0 => expect send(link, keys[1 - who].replace(names[1 - who], names[who]))
          .contains("don't match")
        1 if not own.is_empty() => close(own.remove(rng.below(own.size)))
        2 if not own.is_empty() => _ = send(own.remove(rng.below(own.size)), "quit")
        else => {
          expect send(link, keys[who]).contains("Welcome back")
          own.push(link)
          if own.size > 4 { expect was_displaced(own.remove(0)) }
        }
      }

      for kept in open[0] + open[1] { expect answers(kept) }
    }
  })
}

test "when many connections resume at once, all are welcomed and four are left" {
  set_time_limit(120s)
  with_server(() => {
    resume_ann = join("ann")
    replies = simulate(only: [], () => tasks.map_index(6, i => send("ann-{i}", resume_ann)))
    expect replies.all(reply => reply.contains("Welcome back, ann."))
    expect was_displaced("ann")

    var left = List<Text>()
    for i, reply in replies {
      if not (reply.ends_with(displaced) or was_displaced("ann-{i}")) { left.push("ann-{i}") }
    }

    expect left.size == 4 and left.all(link => answers(link))
  })
}

test "a line that races with its connection's displacement is answered if it ran" {
  set_time_limit(120s)
  with_server(() => {
    resume_ann = connect_four_times()
    (_, heard) = simulate(
      only: [],
      () => tasks.all(
        () => send("ann-5", resume_ann),
        () => send("ann", "buy 1 fish at 3\nbuy 1 meal at 3\nbuy 1 produce at 3"),
      ),
    )

    all_heard = if heard.ends_with(displaced) { heard } else { heard + receive("ann") }
    expect all_heard.ends_with(displaced)
    expect all_heard.count("You offer") == send("ann-5", "look").count("You're offering")
  })
}

test "a line that reaches a displaced connection before it's closed isn't run" {
  with_server(() => {
    resume_ann = connect_four_times()
    (_, heard) = tasks.all(
      () => send("ann-5", resume_ann),
      () => {
        wait(30ms)
        send("ann", "go gardens")
      },
    )

    expect heard == displaced and answers("ann-5")
  })
}

test "a displaced connection's waiting lines are never run" {
  with_server(() => {
    resume_ann = connect_four_times()
    _ = send("ann", "{"look\n".repeat(100)}go gardens")
    _ = write_bytes_until("ann-5", "{resume_ann}\n", 1m, reply => reply.contains("Welcome back"))
    expect was_displaced("ann")
    wait(1m)
    expect answers("ann-5")
  })
}

test "a connection that's displaced partway through a line is still told why" {
  with_server(() => {
    resume_ann = connect_four_times()
    _ = write_bytes("ann", "go gar", 1s)
    _ = send("ann-5", resume_ann)
    expect was_displaced("ann")
  })
}

test "a displaced connection is closed even if it has stopped reading" {
  with_server(() => {
    resume_ann = connect_four_times()
    _ = send("ann", "{"help\n".repeat(200)}go gardens")
    wait(35s)  // By now the server is waiting to write to it.
    expect send("ann-5", resume_ann).contains("Welcome back")
    wait(1s)

    // Had the server still been waiting, this read would have let it get as far as its goodbye.
    last = write_bytes("ann", "", 1s)
    expect last.is_closed() and not last.bytes().contains(displaced)
    expect answers("ann-5")
  })
}

test "a resume that can't be saved displaces nothing" {
  with_server(() => {
    resume_ann = connect_four_times()
    set_disk_fault(:error)
    wait(10s)
    expect send("ann-5", resume_ann).contains("! The server")
    for name in ["ann", "ann-2", "ann-3", "ann-4"] { expect answers(name) }
  })
}

test "silence closes a connection after a minute, or after half an hour once signed in" {
  scenarios.run(main, settings: ["--listen", "127.0.0.1:8090", "--turn", "10m"], () => {
    (line, limit) = each(("help", 1m), ("join ann", 30m))
    _ = send("ann", line)
    wait(limit - 10s)
    expect not receive("ann").contains("silent for too long")
    wait(20s)
    expect receive("ann").ends_with("! You've been silent for too long. Goodbye.\n")
  })
}

test "an address gets two hundred tries at joining" {
  with_server(() => {
    replies = send("ann", "{"join afi\n".repeat(200)}join ann")
    expect replies.count("! That name is taken.") == 200
    expect replies.ends_with("from your address. Try again later.\n")
  })
}

// ## What players see, word for word

// Joins these traders at 06:00, on a lake whose turns are long enough for all that they type.
fn with_traders(names: [Text], scenario: fn()) {
  scenarios.run(main, settings: ["--listen", "127.0.0.1:8090", "--turn", "1m"], () => {
    for name in names { _ = join(name) }
    for name in names { _ = receive(name) }
    scenario()
  })
}

fn wait_turns(turns: Int) { wait(1m * turns) }

// The lines that answer a command, without any news.
fn answer(name: Str, line: Str) -> Text {
  send(name, line).lines().filter(it => not it.starts_with("* ")).join("\n")
}

// README.md walks a newcomer through this.
test "a first sale goes as the README shows" {
  with_traders(["ann"], () => {
    expect answer("ann", "buy 6 fish from acadja")
      == "You offer to buy 6 fish from acadja at 9. To get alongside, type `go acadja`."
    expect answer("ann", "go acadja") == "You paddle for C2, 10 minutes away."
    wait_turns(3)
    expect receive("ann").ends_with("* 06:15 You buy 3 fish from acadja for 27 cowries.\n")
    expect answer("ann", "look").contains("carry 6 fish")
    expect answer("ann", "offers fish")
      .lines()
      .any(row => row.starts_with("  codjo ") and row.ends_with("25 min away, until 10:05"))

    expect answer("ann", "sell 2 fish to codjo")
      == "You offer to sell 2 fish to codjo at 18. To get alongside, type `meet codjo`."
    expect answer("ann", "meet codjo") == "You ask codjo to meet at B3 at 06:25."
    wait_turns(3)
    heard = receive("ann").lines().map(line => Text(line))
    expect heard.has("* 06:25 You sell 2 fish to codjo for 36 cowries.")
    expect heard.has("* 06:30 Your meeting with codjo is over.")
    expect answer("ann", "report")
      .starts_with("Report for day 1: 8 baskets sold for 90 cowries. Best gains: ann -18.\n")
  })
}

test "a call and a private offer are each announced, and withdrawals are counted" {
  with_traders(["ann", "bob"], () => {
    _ = send("ann", "buy 2 fish at 3\nsell 1 fish to bob at 7\nbuy 1 meal at 4")
    expect receive("bob").lines()[..2] == [
      `* 06:00 ann calls from I2: "I buy 2 fish at 3!"`,
      "* 06:00 ann offers to sell 1 fish to bob at 7.",
    ]

    expect answer("ann", "withdraw fish") == "You withdraw 2 offers."
    expect answer("ann", "withdraw") == "You withdraw 1 offer."
    expect answer("ann", "withdraw") == "You withdraw 0 offers."
  })
}

test "look shows a raft, a proposal from each side, a course and a drift" {
  with_traders(["ann", "bob", "cy"], () => {
    _ = send("bob", "tie to ann")
    _ = send("ann", "meet cy after 9:00")
    expect answer("ann", "look")
      .ends_with("\nIn your raft: bob.\nYou've asked cy to meet at I2 at 09:00.")
    expect answer("cy", "look").ends_with("\nann has asked you to meet at I2 at 09:00.")

    _ = send("cy", "go i3")
    expect answer("cy", "look").starts_with("Day 1, 06:00. You're at I2, paddling for I3.\n")
    wait_turns(1)
    expect answer("cy", "look").starts_with("Day 1, 06:05. You're at I3, drifting.\n")
  })
}

test "a refusal says what's wrong" {
  with_traders(["ann", "bob"], () => {
    expect answer("ann", "go a1") == "! A1 is all reeds."
    expect answer("ann", "untie") == "! You aren't in a raft."
    expect answer("ann", "tie acadja") == "! You can only tie up to another canoe."
    expect answer("ann", "report 2") == "! There are reports from day 1 to day 1."
    expect answer("ann", "buy 1 meal from acadja")
      == "! acadja has made no such offer. See `offers meals`."
    expect answer("ann", "meet bob after 17:35")
      == "! There's no time left today when you and bob could both get to one place."

    wait_turns(1)
    expect answer("ann", "meet codjo after 10:10")
      == "! codjo heads home at 10:05, before you could meet."
  })
}

fn hold_ups(name: Str) -> List<Text> {
  receive(name).lines().filter(line => line.contains("held up")).map(line => Text(line))
}

test "both parties are told what holds up their bargain, and only once" {
  with_traders(["ann", "bob"], () => {
    _ = send("ann", "sell 2 fish to bob at 5")
    _ = send("bob", "buy 2 fish from ann at 5")
    wait_turns(4)
    expect hold_ups("ann")
      == ["* 06:05 Your offer to sell 2 fish to bob at 5 is held up: ann has no fish aboard."]
    expect hold_ups("bob")
      == ["* 06:05 Your offer to buy 2 fish from ann at 5 is held up: ann has no fish aboard."]
    expect answer("ann", "look").starts_with("Day 1, 06:20.")
  })
}

test "a buyer is told when a basket's weight would make her late, and she's on time" {
  with_traders(["ann"], () => {
    _ = send("ann", "buy 3 fish from acadja\ngo c2")
    wait_turns(2)
    expect answer("ann", "meet codjo") == "You ask codjo to meet at A3 at 06:20."
    _ = send("ann", "buy 3 fish from acadja")
    wait_turns(2)
    reason = "the weight would make ann late for a meeting"
    expect hold_ups("ann")
      == ["* 06:15 Your offer to buy 3 fish from acadja at 9 is held up: {reason}."]
    expect answer("ann", "look").starts_with("Day 1, 06:20. You're at A3,")
  })
}

test "a report ranks just three traders" {
  names: List<Text> = ["ann", "bob", "cy", "di"]
  with_traders(names, () => {
    for i, name in names { _ = send(name, "buy {i + 1} fish from acadja\ngo c2") }
    wait_turns(4)
    expect answer("ann", "report").lines()[..2] == [
      "Report for day 1: 10 baskets sold for 90 cowries. Best gains: ann -9, bob -18, cy -27.",
      "Trades: 4",
    ]
  })
}
