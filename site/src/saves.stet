// How a year is kept safe. No other file reads or writes the browser's storage.
//
// There are two saves, the year being played and the past years. Each is a text in a slot of its
// own, so that damage to the list can't harm the year. Three things could still lose play:
//
// - Full storage could take half of a change of year, which moves a year from one save to the
//   other. So `save_change_of_year` stores both texts or neither.
// - A tab that has slept could save over what another has played. So each press begins with
//   `catch_up`.
// - The texts can fall behind. A crash loses up to a minute of them, and a tab that has only just
//   woken may read old ones even as it catches up. A file does neither, so each save is copied to
//   one, and `reconcile` puts the copy back if it's ahead.
import browser
import json { Json }
import storage
import ./notices
import ./play
import ./rules/journal { Journal }
import ./rules/past { Past }

pub const year_key = "mosaic-road-crew"
pub const past_key = "mosaic-road-crew-past"
const count_key = "mosaic-road-crew-count"
const file_key = "mosaic-road-crew-backup"

live year_slot = storage.slot(year_key, Journal {}, on.outside_change: follow_outside_change())
live past_slot = storage.slot(past_key, Past())

pub live journal = @year_slot.value
pub live past = @past_slot.value
pub live is_past_unreadable = @past_slot.is_unreadable

// Another tab has saved the year, or the copy has been put back.
fn follow_outside_change() { play.resume(@journal) }

// Whether the save has more than could be loaded. It's left as it is until the next move. While the
// list can't be saved, the year is held back too, and that's no damage.
pub fn has_more_than(played: Journal) -> Bool {
  not @past_slot.has_failed and (@year_slot.is_unreadable or @journal != played)
}

// Reads any saves that this tab has missed. Returns true if the year's was one, since a press that
// was meant for the year as it was has to be dropped.
pub fn catch_up() -> Bool {
  before = copy @year_slot.found
  @past_slot.read_again()
  @year_slot.read_again()
  @year_slot.found != before
}

// If there's no room, the slot keeps the journal and tells the player, and play goes on.
pub fn save(played: Journal) {
  // A change of year that went ahead with nothing saved leaves the list to be saved, and it goes
  // first so that its year isn't lost. An empty change is how a slot tries again, where `set` would
  // erase a list that another tab has saved since.
  if @past_slot.has_failed {
    @past_slot.change(_ => {})
  }

  if @past_slot.has_failed { return }

  @year_slot.set(played)
  if @year_slot.has_failed { return }
  count_save()
  reconcile()
}

// Returns false if there's no room for both saves, and has then changed nothing.
pub fn save_change_of_year(opened: Journal, new_past: Past) -> Bool {
  // A slot saves by itself and can't take that back, so the texts are stored around the slots. If
  // nothing at all is saved there's no save to lose, and the browser may allow none, so the change
  // goes ahead in any case.
  if not store_all(texts_for(opened, new_past)) and not stored_texts().is_empty() {
    warn("There's no room in this browser's storage to keep both years, so nothing was changed.")
    return false
  }

  // This tells the slots, which don't write a text that's there already. Having them read it
  // wouldn't do, since one whose last save failed reads nothing.
  if new_past != @past { @past_slot.set(new_past) }
  save(opened)
  true
}

// The texts that a change of year has to store, by their keys.
fn texts_for(opened: Journal, new_past: Past) -> Map<Text, Text> {
  var texts = Map<Text, Text>()
  texts[year_key] = json.encode(opened)
  if @year_slot.is_unreadable { set_aside(edit texts, year_key) }

  // A list that can't be read is left alone until there's a year to put on it.
  if @is_past_unreadable and new_past.years.is_empty() { return texts }
  texts[past_key] = json.encode(new_past)
  if @is_past_unreadable { set_aside(edit texts, past_key) }
  texts
}

// A slot keeps a text that it can't read under this key before it saves over it. It never sees
// what `store_all` replaces, and the room for that text has to be found with the rest.
fn set_aside(edit texts: Map<Text, Text>, key: Str) {
  if Storage.get(:local, key) is some(text) { texts["{key}.unread"] = text }
}

// This is empty if nothing has been saved, as in a browser that allows no storage.
fn stored_texts() -> Map<Text, Text> {
  var texts = Map<Text, Text>()
  for key in [year_key, past_key] {
    if Storage.get(:local, key) is some(text) { texts[key] = text }
  }

  texts
}

// Stores each text under its key. If there's no room for them all, it changes nothing and returns
// false.
fn store_all(texts: Map<Text, Text>) -> Bool {
  // Those that grow go first, so that taking a write back never needs room.
  var writes = texts.map((key, text) => (key, text, Storage.get(:local, key)))
  writes.sort_by(((_, text, before)) => text.size <= (before?.size else 0))
  for index, (key, text, _) in writes {
    if Storage.set(:local, key, text) { continue }
    for (written, _, before) in writes[..index] { _ = Storage.set(:local, written, before) }
    return false
  }

  true
}

// The copy in the file. Saves are counted, and the count is stored beside the texts, so it falls
// behind when they do.
data Backup { count: Int = 0, texts: Map<Text, Text> = Map() }
Backup is Json { is_saved = true }

// The count as this tab found it or last left it.
var own_count = stored_count()

// This tab is known to have all the play up to this count. A save of its own only raises it once
// that has been compared with the copy, since it may have been made on an old year.
var trusted_count = stored_count()
var has_warned_of_crash = false

fn stored_count() -> Int { Storage.get(:local, count_key)?.to_int() else 0 }

fn count_save() {
  before = stored_count()

  // Another tab has saved since this one did, and this one has played on from there.
  if before != @own_count { @trusted_count = before }
  _ = Storage.set(:local, count_key, "{before + 1}")
  @own_count = stored_count()
}

// How the copy stands against the texts.
type Standing = left_to_another_tab | has_missed_play | up_to_date | behind

fn standing_of(backup: Backup) -> Standing {
  // Whichever tab saved last looks after the copy.
  if stored_count() != @own_count { return :left_to_another_tab }

  // This is both a crash and a waking tab, which look the same from here. A crash has put the count
  // back, and a waking tab has read one from before another tab's saves.
  if backup.count > @trusted_count { return :has_missed_play }
  if backup.count == @own_count { :up_to_date } else { :behind }
}

task recover_on_opening { reconcile() }

// Brings whichever is behind, the texts or the copy, up to date with the other.
action reconcile() {
  skip if running

  // A save that's made while the copy is being written is copied the next time round.
  loop {
    backup = await read_copy() else return warn_of_crash()
    match standing_of(backup) {
      :left_to_another_tab | :up_to_date => return
      :has_missed_play => return put_back(backup)
      :behind => if not await write_copy() { return warn_of_crash() }
    }
  }
}

// A copy that's missing or damaged counts as empty. This is none if the browser can't say.
fn read_copy() -> Backup? {
  match await Storage.get_file(file_key) {
    :found(file) => json.try_decode<Backup>(await Files.read_text(file) else "") else Backup {}
    :missing => Backup {}
    :failed(_) => none
  }
}

fn write_copy() -> Bool {
  @trusted_count = @own_count
  text = json.encode(Backup { count: @own_count, texts: stored_texts() })
  await Storage.set_file(file_key, File([text], "backup.json"))
}

// This drops any press that was made on the older year. The slots hear of it as they would of
// another tab's save.
fn put_back(backup: Backup) {
  @trusted_count = backup.count
  var texts = copy backup.texts
  texts[count_key] = "{backup.count}"
  if not store_all(texts) {
    warn(
      "There's no room in this browser's storage to bring back your latest play. Playing on will replace it."
    )
  }
}

fn warn_of_crash() {
  if @has_warned_of_crash or @own_count == 0 { return }
  @has_warned_of_crash = true
  warn("Your year is saved, but a crash could lose the last minute of it.")
}

fn warn(text: Str) { notices.show_once(text, :warning) }
