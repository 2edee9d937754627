const lane = Street { name: "Pear Lane", kind: :lane, length: 104, is_bridge: false }
const checks = Repair.mosaic(Design { pattern: :checks, ground: :teal, accent: :ivory })

test "wear opens potholes, up to six, and what's left over is kept" {
  var road = Road { strain: 900 }
  road.pass_week(69, 30)
  expect road.holes == 0
  road.pass_week(1021, 0)
  expect road == Road { holes: 2, strain: 20, traffic_wear: 1090 }
  road.pass_week(9000, 0)
  expect road.holes == 6
}

test "a fill takes a week, stays open, and leaves the street weaker" {
  var road = Road { holes: 2, strain: 500 }
  expect road.tiles_for(lane, :fill(:coral)) == List.filled(8, Glaze.coral)
  road.begin(lane, :fill(:coral), :bo)
  expect road == Road { strain: 200, patches: [:coral, :coral], work: :filling(:bo) }
  road.pass_week(200, 0)
  expect road.holes == 1 and road.work is none
}

test "a mosaic holds a crew for two weeks and the street for three, and then lasts" {
  var road = Road { holes: 3, strain: 999, patches: [:coral] }, weeks = List<(Bool, Crew?)>()
  road.begin(lane, checks, :ada)
  for _ in 0..4 {
    weeks.push((road.is_open(), road.crew()))
    road.pass_week(0, 0)
  }

  expect weeks == [(false, :ada), (false, :ada), (false, none), (true, none)]
  road.pass_week(7999, 0)
  expect road.holes == 0 and road.patches.is_empty() and road.mosaic.size == 30
}

test "a mosaic is as strong as ever once a pothole in it has been filled" {
  var road = Road { holes: 1, strain: 4000, mosaic: [:teal, :ivory, :teal] }
  road.begin(lane, :fill(:coral), :ada)
  expect road.surface() == :mosaic and road.strain == 4000
  expect road.patches == [:coral] and road.mosaic == [:teal, :ivory, :teal]
  road.pass_week(3999, 0)
  expect road.holes == 0
  road.pass_week(1, 0)
  expect road.holes == 1
}

test "a second fill keeps the first one's patches, and doesn't weaken the street again" {
  var road = Road { holes: 2, strain: 300, patches: [:plum] }
  road.begin(lane, :fill(:coral), :ada)
  expect road == Road { strain: 300, patches: [:plum, :coral, :coral], work: :filling(:ada) }
}
