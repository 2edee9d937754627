// The state of one street's surface, and of any work on it.
import json { Json }
import ./designs { Design }
import ./kiln { Glaze }
import ./layout { Street }

pub const most_holes = 6
pub const tiles_per_hole = 4

// `strength` is the wear that it takes to open one pothole.
pub table Surface | label: Str        | strength: Size {
  asphalt         | "Asphalt"         | 1000
  patched         | "Patched asphalt" | 400
  mosaic          | "Mosaic"          | 8000
}

pub type Repair = fill(Glaze) | mosaic(Design)
pub Repair is Json

pub table Crew | label: Str {
  ada          | "Ada's crew"
  bo           | "Bo's crew"
}

// Each stage takes a week. A fill has one, and a mosaic has the other three.
pub type Work = filling(Crew) | bedding(Crew) | grouting(Crew) | setting

fn Work.next(self) -> Work? {
  match self {
    :bedding(crew) => :grouting(crew)
    :grouting(_) => :setting
    :filling(_) | :setting => none
  }
}

pub data Road {
  holes: Size = 0,
  // The wear that has built up toward the next pothole.
  strain: Size = 0,
  // All the wear that vehicles have done this year.
  traffic_wear: Int = 0,
  // The glaze of each filled pothole, oldest first.
  patches: List<Glaze> = [],
  mosaic: List<Glaze> = [],
  work: Work? = none,
}

pub fn Road.surface(self) -> Surface {
  if not @mosaic.is_empty() { :mosaic } else if @patches.is_empty() { :asphalt } else { :patched }
}

pub fn Road.is_open(self) -> Bool { @work is none | some(:filling(_)) }

pub fn Road.crew(self) -> Crew? {
  match try @work {
    :filling(crew) | :bedding(crew) | :grouting(crew) => crew
    :setting => none
  }
}

pub fn Road.tiles_for(self, street: Street, repair: Repair) -> List<Glaze> {
  match repair {
    :fill(glaze) => List.filled(@holes * tiles_per_hole, glaze)
    :mosaic(design) => design.tiles_for(street)
  }
}

pub fn Road.begin(edit self, street: Street, repair: Repair, crew: Crew) {
  claim @is_open() == (repair is :fill(_))
  claim @holes == 0 and @crew() == crew and @traffic_wear == old @traffic_wear
  claim if repair is :mosaic(_) { @mosaic == (old self).tiles_for(street, repair) }

  match repair {
    :fill(glaze) => {
      // A patched street is weaker, but starts no nearer to its next pothole than it was.
      strength_before = @surface().strength
      @patches.grow_by(@holes, glaze)
      @strain = @strain * @surface().strength / strength_before
      @work = :filling(crew)
    }
    :mosaic(design) => {
      @mosaic = design.tiles_for(street)
      @patches.clear()
      @strain = 0
      @work = :bedding(crew)
    }
  }

  @holes = 0
}

pub fn Road.pass_week(edit self, traffic: Size, weather: Size) {
  claim @traffic_wear == old @traffic_wear + traffic
  claim if old @is_open() { @is_open() }
  claim @crew() is none or @crew() == old @crew()

  @traffic_wear += traffic
  strain = @strain + traffic + weather
  @holes = min(@holes + strain / @surface().strength, most_holes)
  @strain = strain % @surface().strength
  @work = @work?.next()
}
