// The two ways to mend the chosen street, with the price of each or the reason that it's refused.
import ../play
import ../preview
import ../rules/detour { Surge }
import ../rules/game { Refusal }
import ../wording
import ./brush
import ./price { Price }
import ./street_name { StreetName }

pub view Repairs(street: Size) {
  // A street that's being filled takes no order, but it can be planned.
  live takes_orders = play.year.roads[street].work is none

  if @takes_orders { <FillOffer street={street}/> }
  if play.year.roads[street].is_open() {
    <MosaicOffer street={street} takes_orders={@takes_orders}/>
  }
}

view FillOffer(street: Size) {
  live refusal = play.year.refusal(street, brush.fill)

  <div class="offer fill">
    <div class="heading">
      <button disabled={@refusal is not none} on.click={play.order(street, brush.fill)}>
        "Quick fill"
      </button>
      <Price tiles={play.year.tiles_for(street, brush.fill)}/>
    </div>
    <p class="terms">
      "Takes a crew 1 week. The street stays open, but patched asphalt breaks sooner."
    </p>
    if @refusal is some(reason) { <Refused reason={reason}/> }
  </div>
}

view MosaicOffer(street: Size, takes_orders: Bool) {
  live refusal = play.year.refusal(street, brush.mosaic)
  live plan_refusal = play.year.plan_refusal(street)

  <div class="offer mosaic">
    <div class="heading">
      if takes_orders {
        <button disabled={@refusal is not none} on.click={play.order(street, brush.mosaic)}>
          "Lay a mosaic"
        </button>
      }
      <button
        disabled={@plan_refusal is not none}
        on.click={play.make(:plan(street, brush.design))}
      >
        "Plan it"
      </button>
      <Price tiles={play.year.tiles_for(street, brush.mosaic)}/>
    </div>
    <p class="terms">
      "Takes a crew 2 weeks and closes the street for 3. It's 8 times as strong as asphalt."
    </p>
    if preview.surges is some(surges) { <Detour surges={surges}/> }
    if takes_orders and @refusal is some(reason) { <Refused reason={reason}/> }
    if @plan_refusal is some(reason) { <p class="unplannable">{wording.plan_refusal(reason)}</p> }
  </div>
}

view Detour(surges: [Surge]) {
  if surges.first() is some(worst) {
    extra = if worst.trucks > 0 {
      worst.trucks.with_noun("more truck", "more trucks")
    } else {
      worst.cars.with_noun("more car", "more cars")
    }
    danger = surges.first_where(surge => surge.puts_trucks_on_lane(play.streets))
    <p class="detour" class.danger={danger is not none}>
      "The dotted detour is hardest on "
      <StreetName street={worst.street} mark=","/>
      " with {extra}."
      if danger is some(lane) and lane != worst {
        " It also puts trucks on " <StreetName street={lane.street} mark="."/>
      }
    </p>
  } else {
    <p class="detour">"Closing it would add no wear to other streets this week."</p>
  }
}

view Refused(reason: Refusal) {
  <p class="refusal" class.danger={reason is :cuts_off(_) | :short_of(_)}>
    {wording.refusal(reason)}
  </p>
}
