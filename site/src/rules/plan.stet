// The mosaics that the player wants, in the order that the foreman is to try them.
import ./designs { Design }

pub const most_mosaics = 8

// Why the plan can't be changed as was asked.
pub type PlanRefusal =
  | year_is_over
  | has_mosaic
  | already_planned
  | cuts_off(buildings: Int)
  | full
  | not_planned
  | already_first

pub data Planned { key street: Size, design: Design }

pub type Plan { pub readonly rows: List<Planned> }
  claim @rows.size <= 8
  claim every later in 0..@rows.size {
    every earlier in 0..later { @rows[earlier].street != @rows[later].street }
  }

pub fn Plan.new() -> Plan { Plan { rows: [] } }

pub fn Plan.has(self, street: Size) -> Bool { @rows.any(row => row.street == street) }

pub fn Plan.add(edit self, row: Planned) {
  proved require @rows.size < most_mosaics and not @has(row.street)
  claim @rows == old @rows + [row]

  @rows.push(row)
}

pub fn Plan.remove(edit self, street: Size) {
  claim @rows == (old @rows).filter(row => row.street != street)

  @rows = @rows.filter(row => row.street != street)
}

// Whether the street's row has changed places with the one above it, and no other row has moved.
pub spec fn Plan.has_moved_up(self, before: Plan, street: Size) -> Bool {
  @rows.size == before.rows.size and every place in 0..@rows.size {
    @rows[place]
      == if before.rows[place].street == street {
        before.rows.get(place - 1)
      } else if before.rows.get(place + 1)?.street == street {
        before.rows.get(place + 1)
      } else {
        before.rows.get(place)
      }
  }
}

pub fn Plan.move_up(edit self, street: Size) {
  claim succeeds == ((old self).has(street) and (old @rows).first()?.street != street)
  claim if fails { identical(self, old self) } else { @has_moved_up(old self, street) }

  place = @rows.find_where(row => row.street == street) else fail PlanRefusal.not_planned
  if place == 0 { fail PlanRefusal.already_first }
  @rows.swap(place - 1, place)
}
