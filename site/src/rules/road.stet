// The state of one street's surface, and of any work on it.
import json { Json }
import ./designs { Design }
import ./kiln { Glaze }
import ./layout { Street }

pub const most_holes = 6
pub const tiles_per_hole = 4

// `strength` is the wear that it takes to open one pothole.
pub table Surface | label: Str        | strength: Size {
  asphalt         | "Asphalt"         | 1000
  patched         | "Patched asphalt" | 400
  mosaic          | "Mosaic"          | 8000
}

claim Surface.patched.strength < Surface.asphalt.strength
claim Surface.mosaic.strength == 8 * Surface.asphalt.strength

pub type Repair = fill(Glaze) | mosaic(Design)
pub Repair is Json

pub table Crew | label: Str {
  ada          | "Ada's crew"
  bo           | "Bo's crew"
}

// Each stage takes a week. A fill has one, and a mosaic has the other three.
pub type Work = filling(Crew) | bedding(Crew) | grouting(Crew) | setting

fn Work.next(self) -> Work? {
  match self {
    :bedding(crew) => :grouting(crew)
    :grouting(_) => :setting
    :filling(_) | :setting => none
  }
}

pub data Road {
  holes: Size = 0,
  // The wear that has built up toward the next pothole.
  strain: Size = 0,
  // All the wear that vehicles have done this year.
  traffic_wear: Int = 0,
  // The glaze of each filled pothole, oldest first.
  patches: List<Glaze> = [],
  mosaic: List<Glaze> = [],
  work: Work? = none,
}

pub fn Road.surface(self) -> Surface {
  if not @mosaic.is_empty() { :mosaic } else if @patches.is_empty() { :asphalt } else { :patched }
}

// How many more weeks the work keeps the street closed.
pub spec fn Road.weeks_closed(self) -> Int {
  match @work {
    some(:bedding(_)) => 3
    some(:grouting(_)) => 2
    some(:setting) => 1
    some(:filling(_)) | none => 0
  }
}

// How many more weeks the work needs its crew.
pub spec fn Road.weeks_crewed(self) -> Int {
  match @work {
    some(:bedding(_)) => 2
    some(:grouting(_) | :filling(_)) => 1
    some(:setting) | none => 0
  }
}

pub fn Road.is_open(self) -> Bool {
  claim result == (@weeks_closed() == 0)

  @work is none | some(:filling(_))
}

pub fn Road.crew(self) -> Crew? {
  claim (result is none) == (@weeks_crewed() == 0)

  match try @work {
    :filling(crew) | :bedding(crew) | :grouting(crew) => crew
    :setting => none
  }
}

pub fn Road.tiles_for(self, street: Street, repair: Repair) -> List<Glaze> {
  // A fill takes four tiles for each pothole, all of the chosen glaze.
  claim if repair is :fill(glaze) {
    result.size == 4 * @holes and every tile in result { tile == glaze }
  }

  claim if repair is :mosaic(design) { design.paves(street, result) }

  match repair {
    :fill(glaze) => List.filled(@holes * tiles_per_hole, glaze)
    :mosaic(design) => design.tiles_for(street)
  }
}

// Whether this is how a street should be once the crew has begun to repair it.
pub spec fn Road.has_begun(self, before: Road, street: Street, repair: Repair, crew: Crew) -> Bool {
  is_mended = @holes == 0 and @crew() == crew and @traffic_wear == before.traffic_wear
  is_mended and match repair {
    :fill(glaze) => @weeks_crewed() == 1
      and @weeks_closed() == 0
      and @patches == before.patches + List.filled(before.holes, glaze)
      and @mosaic == before.mosaic
    :mosaic(_) => @weeks_crewed() == 2
      and @weeks_closed() == 3
      and @patches.is_empty()
      and @mosaic == before.tiles_for(street, repair)
      and @strain == 0
  }
}

pub fn Road.begin(edit self, street: Street, repair: Repair, crew: Crew) {
  spec before = old self
  claim @has_begun(before, street, repair, crew)
  claim @is_open() == (repair is :fill(_))

  // A mosaic is still a mosaic once its potholes have been filled, and asphalt becomes patched.
  claim if repair is :fill(_) and before.holes > 0 {
    @surface() == if before.surface() == :mosaic { :mosaic } else { :patched }
  }

  claim if repair is :mosaic(_) and designs.columns_along(street) > 0 { @surface() == :mosaic }

  // No repair leaves a street a larger part of the way to its next pothole.
  claim @strain * before.surface().strength <= before.strain * @surface().strength

  match repair {
    :fill(glaze) => {
      // A patched street is weaker, but starts no nearer to its next pothole than it was.
      strength_before = @surface().strength
      @patches.grow_by(@holes, glaze)
      @strain = @strain * @surface().strength / strength_before
      @work = :filling(crew)
    }
    :mosaic(design) => {
      @mosaic = design.tiles_for(street)
      @patches.clear()
      @strain = 0
      @work = :bedding(crew)
    }
  }

  @holes = 0
}

// Whether the street's work is a week further on, and its tiles are as they were.
pub spec fn Road.is_a_week_after(self, before: Road) -> Bool {
  @weeks_closed() == max(before.weeks_closed() - 1, 0)
    and @weeks_crewed() == max(before.weeks_crewed() - 1, 0)
    and (@crew() is none or @crew() == before.crew())
    and @patches == before.patches
    and @mosaic == before.mosaic
}

pub fn Road.pass_week(edit self, traffic: Size, weather: Size) {
  claim @is_a_week_after(old self)
  claim @traffic_wear == old @traffic_wear + traffic
  claim if old @is_open() { @is_open() }

  spec wear = old @strain + traffic + weather
  spec strength = old @surface().strength
  claim @strain == wear % strength and @holes == min(old @holes + wear / strength, most_holes)

  @traffic_wear += traffic
  strain = @strain + traffic + weather
  @holes = min(@holes + strain / @surface().strength, most_holes)
  @strain = strain % @surface().strength
  @work = @work?.next()
}
