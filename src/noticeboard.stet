// The latest notices, numbered in order. Each connection reads them at its own pace, so a slow one
// holds up nobody.
import server/store
import ./clock { Turn }
import ./news { Notice }

const notices_kept = 20_000

pub type Noticeboard {
  notices: store.Table<Int, Notice, store.Unsaved> = store.Table(),
  pub readonly next_number: Int = 0,
}

pub Noticeboard is store.Tables

pub fn Noticeboard.new() -> Noticeboard { Noticeboard {} }

pub fn Noticeboard.post(edit self, now: Turn, notice: Notice) {
  @notices.insert(@next_number, Notice { ..notice, text: "* {clock.label(now)} {notice.text}\n" })
  @notices.remove(@next_number - notices_kept)
  @next_number += 1
}

// The lines for one reader, from the notice numbered `first` on.
pub fn Noticeboard.read_from(self, first: Int, reader: Str) -> Text {
  var text = if first < @next_number - notices_kept { "* You missed some news.\n" } else { "" }
  for row in @notices.all().from(first) {
    notice = row.value()
    if notice.is_for(reader) { text.add(notice.text) }
  }

  text
}

test "a reader who falls too far behind is told so" {
  var board = Noticeboard()
  for _ in 0..notices_kept { board.post(0, Notice { reader: "bob", text: "Psst." }) }
  expect board.read_from(0, "ann") == ""

  board.post(1, Notice { reader: none, text: "Hello." })
  expect board.read_from(0, "ann") == "* You missed some news.\n* 06:05 Hello.\n"
  expect board.read_from(1, "ann") == "* 06:05 Hello.\n"
}
