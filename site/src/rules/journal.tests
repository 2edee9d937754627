import codec
import sha256
import ./samples { no_such_street, saved_year, street_named }
import ./score

test "a journal is cut short at a move that isn't allowed" {
  otter_lane = street_named("Otter Lane")
  mistake = Move.order(Size(each(otter_lane, no_such_street)), :fill(:plum))
  var journal = Journal { moves: [:order(otter_lane, :fill(:teal)), mistake, :pass_week] }
  year = journal.replay()
  expect journal.moves.size == 1 and year.week() == 0 and year.kiln.laid.size == 8
}

test "a year that was saved earlier plays out just as it did" {
  var journal = json.decode<Journal>(saved_year)
  year = journal.replay()
  expect journal.moves.size == 146 and year.is_over()
  expect year.town.name == "Tesselmouth" and year.town.houses.size == 91
  expect year.town.layout.streets.map(street => street.name[..1]).join("")
    == "FFGHLCEGOWPRKCRSPBTJIFBQCEPPDBMWHLFWDBATSCNWTOVLC"
  expect year.forecast[39..].map(sky => sky.name).join(" ")
    == "frost thaw downpour frost frost thaw frost frost frost frost thaw rain downpour"
  expect year.weekly_seconds.sum() == 1_127_457
  expect year.roads.sum(road => road.traffic_wear) == 159_888
  expect year.roads.sum(road => road.strain) == 61_858 and year.hole_count() == 101
  expect score.benchmark(game.start(42)).score(year.weekly_seconds)
    == score.Score { lost: 6054, lost_if_neglected: 19_154 }
}

// Plays as many of the moves as the town allows, and loads that year. Returns its
// lost minutes, and a digest of its streets and tiles.
fn fingerprint(seed: Seed, moves: [Move]) -> (Int, Text) {
  var played = game.start(seed), journal = Journal { seed }, streets = ""
  for move in moves {
    if move is :order(street, _) and street >= played.roads.size { continue }
    apply(edit played, move) catch _ { continue }
    journal.moves.push(move)
  }

  year = journal.replay()
  for index, road in year.roads {
    (from, to) = year.town.layout.ends(index)
    streets.add("{year.town.layout.streets[index].name} {from.svg()} {to.svg()} ")
    streets.add("{road.holes} {road.strain} {json.encode((road.patches, road.mosaic))}\n")
  }

  tally = score.benchmark(game.start(seed)).score(year.weekly_seconds)
  (tally.lost, codec.hex(sha256.sha256(streets)[..4]))
}

// These were recorded from the game. No change may alter them.
test "years in other towns keep their streets, tiles and score" {
  (seed, lost, digest) = each(
    (1, 11_999, "db96db59"),
    (2, 7675, "e37f4ecd"),
    (6, 13_144, "786000c2"),
    (7, 11_396, "f7109a3f"),
    (100, 12_420, "bb19ff8d"),
    (777, 14_118, "5d5a9d59"),
    (4705, 7980, "59ec6a8c"),
    (9999, 11_109, "9e8f5e19"),
  )
  expect fingerprint(Seed(seed), json.decode<Journal>(saved_year).moves) == (lost, digest)
}

// These were recorded from the game too, so the foreman's choices can't change either.
test "years that were saved with a plan and the foreman keep their streets, tiles and score" {
  // The prefix is how each habit's moves are saved.
  (prefix, seed, lost, digest) = each(
    ("foreman_", 1, 7070, "e79f799b"),
    ("foreman_", 42, 7136, "0b6d55a5"),
    ("foreman_", 777, 6971, "c07646ee"),
    ("patient_", 1, 6401, "c11eb60f"),
    ("patient_", 42, 6471, "dfa3c328"),
    ("patient_", 777, 6379, "6ecc089a"),
  )
  saved = `
    [{"plan": [4, {"pattern": "waves", "ground": "teal", "accent": "plum"}]},
      {"plan": [22, {"pattern": "checks", "ground": "teal", "accent": "teal"}]},
      {"plan": [36, {"pattern": "ribbon", "ground": "cobalt", "accent": "teal"}]},
      {"move_up": 36}, "foreman_week", {"unplan": 22}, "pass_week",
      {"plan": [14, {"pattern": "diamonds", "ground": "teal", "accent": "teal"}]},
      "foreman_season", "foreman_season", "foreman_week", "foreman_season", "foreman_season"]
    `
  moves = json.decode<List<Move>>(saved.replace("foreman_", prefix))
  expect fingerprint(Seed(seed), moves) == (lost, digest)
}
