// A street's name in a sentence, which chooses that street when it's pressed.
import ../play
import ../selection

// `mark` is any comma or period that follows, which mustn't wrap to a line of its own.
pub view StreetName(street: Size, mark: Str = "") {
  <span>
    <button class="link" on.click={selection.choose(street)}>{play.streets[street].name}</button>
    {mark}
  </span>
}
