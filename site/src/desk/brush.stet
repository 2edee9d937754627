// The glazes and the pattern that the next repair will have.
import ../rules/designs { Design, Pattern }
import ../rules/kiln { Glaze }
import ../rules/road { Repair }

pub var design = Design { pattern: :chevrons, ground: :cobalt, accent: :saffron }

pub live fill = Repair.fill(@design.ground)
pub live mosaic = Repair.mosaic(@design)

pub fn set_ground(glaze: Glaze) { @design.ground = glaze }

pub fn set_accent(glaze: Glaze) { @design.accent = glaze }

pub fn set_pattern(pattern: Pattern) { @design.pattern = pattern }
