// The two ways to mend the chosen street, with the price of each or the reason that it's refused.
import ../play
import ../preview
import ../rules/detour { Surge }
import ../rules/kiln { Glaze, count_of }
import ../rules/road { Repair }
import ../wording
import ./brush
import ./street_name { StreetName }

pub view Repairs(street: Size) {
  <Offer street={street} repair={brush.fill} label="Quick fill" class="fill">
    <p class="terms">
      "Takes a crew 1 week. The street stays open, but patched asphalt breaks sooner."
    </p>
  </Offer>
  <Offer street={street} repair={brush.mosaic} label="Lay a mosaic" class="mosaic">
    <p class="terms">
      "Takes a crew 2 weeks and closes the street for 3. It's 8 times as strong as asphalt."
    </p>
    if preview.surges is some(surges) { <Detour surges={surges}/> }
  </Offer>
}

view Detour(surges: [Surge]) {
  if surges.first() is some(worst) {
    extra = if worst.trucks > 0 {
      worst.trucks.with_noun("more truck", "more trucks")
    } else {
      worst.cars.with_noun("more car", "more cars")
    }
    danger = surges.first_where(surge => surge.puts_trucks_on_lane(play.streets))
    <p class="detour" class.danger={danger is not none}>
      "The dotted detour is hardest on "
      <StreetName street={worst.street} mark=","/>
      " with {extra}."
      if danger is some(lane) and lane != worst {
        " It also puts trucks on " <StreetName street={lane.street} mark="."/>
      }
    </p>
  } else {
    <p class="detour">"Closing it would add no wear to other streets this week."</p>
  }
}

view Offer(street: Size, repair: Repair, label: Str, children: view(), ...div) {
  live refusal = play.year.refusal(street, repair)
  live tiles = play.year.tiles_for(street, repair)

  <div class="offer" ...>
    <div class="heading">
      <button disabled={@refusal is not none} on.click={play.order(street, repair)}>{label}</button>
      for glaze in Glaze.all.filter(it => @tiles.has(it)) {
        <span class="price glaze-{glaze.name}">"{count_of(@tiles, glaze)} {glaze.name}"</span>
      }
    </div>
    children()
    if @refusal is some(reason) {
      <p class="refusal" class.danger={reason is :cuts_off(_) | :short_of(_)}>
        {wording.refusal(reason)}
      </p>
    }
  </div>
}
