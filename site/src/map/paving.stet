// The streets as they were built, before any damage or repair.
import ../rules/layout { Kind, Layout, tile_size }

pub fn paved_width(kind: Kind) -> Int { kind.width * tile_size + 3 }

// A path along the street, which stops short of each corner by `trim`.
pub fn center_line(layout: Layout, street: Int, trim: F64 = 0.0) -> Text {
  (from, to) = layout.ends(street)
  fraction = trim / from.distance_to(to)
  "M {from.toward(to, fraction).svg()} L {to.toward(from, fraction).svg()}"
}

pub view Paving(layout: Layout) {
  for index, street in layout.streets key index {
    <path class="curb" d={center_line(layout, index)} stroke-width={paved_width(street.kind) + 6}/>
    if street.is_bridge {
      <path
        class="parapet"
        d={center_line(layout, index, trim: F64(street.length) / 2.0 - 42.0)}
        stroke-width={paved_width(street.kind) + 13}
      />
    }
  }

  // Wider streets are drawn last, so that they run unbroken through the corners.
  for kind in Kind.all.reversed() {
    for index, street in layout.streets key index {
      if street.kind != kind { continue }
      <path
        class="paved-{kind.name}"
        d={center_line(layout, index)}
        stroke-width={paved_width(kind)}
      />
      if kind == :avenue {
        <path class="dashes" d={center_line(layout, index, trim: 24.0)}/>
      }
    }
  }
}
