// What would follow if the chosen street were closed for a mosaic.
import ./desk/brush
import ./play
import ./rules/detour { Surge }
import ./rules/town { Lot }
import ./selection

// A lack of crews or tiles will pass, so the detour is still worth knowing.
fn is_worth_previewing(street: Size) -> Bool {
  match play.year.refusal(street, brush.mosaic) {
    some(:year_is_over | :already_begun | :nothing_to_mend) => false
    none | some(:cuts_off(_) | :no_crew | :short_of(_)) => true
  }
}

live candidate: Size? = if selection.street is some(street) and is_worth_previewing(street) {
  street
} else {
  none
}

pub live stranded: List<Lot> = if @candidate is some(street) {
  play.year.cut_off_by_closing(street)
} else {
  []
}

// This is none if the street can't be closed.
pub live surges: List<Surge>? = if @candidate is some(street) and @stranded.is_empty() {
  detour.surges(play.year, street)
} else {
  none
}
