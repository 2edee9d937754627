// Each save is also copied to a file. The browser's texts can fall behind, since a crash loses up
// to a minute of them and a tab that has just woken may still see old ones, but a file doesn't.
// Saves are counted, so a copy with a count that this tab hasn't seen has play that it has missed.
import browser
import json { Json }
import ./notices
import ./saves

const count_key = "mosaic-road-crew-count"
const file_key = "mosaic-road-crew-backup"

data Backup { count: Int = 0, texts: Map<Text, Text> = Map() }
Backup is Json { is_saved = true }

// The count as this tab found it or last left it.
var own_count = save_count()

// The same, but without this tab's saves that haven't yet been compared with the copy.
var seen_count = save_count()
var has_warned = false

fn save_count() -> Int { Storage.get(:local, count_key)?.to_int() else 0 }

// Call this after each save.
pub fn keep() {
  before = save_count()
  if before != @own_count { @seen_count = before }
  _ = Storage.set(:local, count_key, "{before + 1}")
  @own_count = save_count()
  reconcile()
}

task recover_on_opening { reconcile() }

// Brings whichever is behind, the texts or the copy, up to date with the other.
action reconcile() {
  skip if running

  loop {
    found = await read_copy() else return warn_of_crash()

    // If another tab has saved since, it's up to that one.
    if save_count() != @own_count { return }
    if found.count > @seen_count { return put_back(found) }
    if found.count == @own_count { return }

    @seen_count = @own_count
    text = json.encode(Backup { count: @own_count, texts: saves.stored() })
    if not await Storage.set_file(file_key, File([text], "backup.json")) { return warn_of_crash() }
  }
}

// A copy that's missing or damaged counts as empty. This is none if the browser can't say.
fn read_copy() -> Backup? {
  match await Storage.get_file(file_key) {
    :found(file) => json.try_decode<Backup>(await Files.read_text(file) else "") else Backup {}
    :missing => Backup {}
    :failed(_) => none
  }
}

// This drops any press that was made on the older year. The page hears of it as it would of another
// tab's save.
fn put_back(found: Backup) {
  @seen_count = found.count
  var texts = copy found.texts
  texts[count_key] = "{found.count}"
  if not saves.store_all(texts) {
    notices.show_once(
      "There's no room in this browser's storage to bring back your latest play. Playing on will replace it.",
      :warning,
    )
  }
}

fn warn_of_crash() {
  if @has_warned or @own_count == 0 { return }
  @has_warned = true
  notices.show_once("Your year is saved, but a crash could lose the last minute of it.", :warning)
}
