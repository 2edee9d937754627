// A browser that's killed can lose a minute of its storage's texts, so each save is also copied to
// a file, which is on disk at once. Saves are counted among the texts. A copy with a higher count
// than theirs has play that they've lost.
import browser
import json { Json }
import ./notices
import ./saves

const count_key = "mosaic-road-crew-count"
const file_key = "mosaic-road-crew-backup"

data Backup { count: Int = 0, texts: Map<Text, Text> = Map() }
Backup is Json { is_saved = true }

var has_looked = false
var has_failed = false

fn save_count() -> Int { Storage.get(:local, count_key)?.to_int() else 0 }

// Call this after each save.
pub action keep() {
  overlap if running

  // A press that's made before lost play is back mustn't replace it.
  await until @has_looked
  _ = Storage.set(:local, count_key, "{save_count() + 1}")
  write_copy()
}

// If there's another save during a write, in any tab, it writes again.
action write_copy() {
  skip if running

  loop {
    latest = Backup { count: save_count(), texts: saves.stored() }
    is_written = await Storage.set_file(file_key, File([json.encode(latest)], "backup.json"))
    if not is_written and not @has_failed {
      notices.show_once(
        "Your year is saved, but a crash could lose the last minute of it.",
        :warning,
      )
    }

    @has_failed = not is_written
    if save_count() == latest.count { return }
  }
}

fn read_copy() -> Backup? {
  :found(file) = await Storage.get_file(file_key) else return none
  json.try_decode<Backup>(try await Files.read_text(file))
}

task recover {
  found = await read_copy() else Backup {}
  if found.count > save_count() {
    // The page hears of these as it would of another tab's save.
    var texts = copy found.texts
    texts[count_key] = "{found.count}"
    if not saves.store_all(texts) {
      notices.show_once(
        "There's no room in this browser's storage to bring back your latest play. Playing on will replace it.",
        :warning,
      )
    }
  } else if found.count < save_count() {
    // The page was closed before its last copy was written.
    write_copy()
  }

  @has_looked = true
}
