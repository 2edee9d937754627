// The two ways to mend the chosen street, with the price of each or the reason that it's refused.
import ../play
import ../preview
import ../projection
import ../rules/detour { Surge }
import ../rules/game { Refusal }
import ../rules/journal { Move }
import ../wording
import ./brush
import ./price { Price }
import ./street_name { StreetName }

pub view Repairs(street: Size) {
  live takes_orders = play.year.roads[street].work is none

  if not play.year.roads[street].is_open() { return }
  if @takes_orders {
    <FillOffer street={street}/>
  } else {
    // This stands where Quick fill was, so that one click too many plans nothing.
    <div class="offer">
      <p class="terms">"It takes no other order this week, but a mosaic can be planned."</p>
    </div>
  }
  <MosaicOffer street={street} takes_orders={@takes_orders}/>
}

view FillOffer(street: Size) {
  live refusal = play.year.refusal(street, brush.fill)

  <div class="offer fill">
    <div class="heading">
      <button disabled={@refusal is not none} on.click={play.make(:order(street, brush.fill))}>
        "Quick fill"
      </button>
      <Price tiles={play.year.tiles_for(street, brush.fill)}/>
    </div>
    <p class="terms">
      "Takes a crew 1 week. The street stays open, but patched asphalt breaks sooner."
    </p>
    if @refusal is some(reason) { <Refused reason={reason}/> }
  </div>
}

view MosaicOffer(street: Size, takes_orders: Bool) {
  live refusal = play.year.refusal(street, brush.mosaic)
  live plan_refusal = play.year.plan_refusal(street)

  <div class="offer mosaic">
    <div class="heading">
      if takes_orders {
        <MosaicButton
          label="Lay a mosaic"
          name="lay"
          move={:order(street, brush.mosaic)}
          is_refused={@refusal is not none}
        />
      }
      <MosaicButton
        label="Plan it"
        name="plan"
        move={:plan(street, brush.design)}
        is_refused={@plan_refusal is not none}
      />
      <Price tiles={play.year.tiles_for(street, brush.mosaic)}/>
    </div>
    <p class="terms">
      "Takes a crew 2 weeks and closes the street for 3. It's 8 times as strong as asphalt."
    </p>
    if preview.surges is some(surges) { <Detour surges={surges}/> }
    if takes_orders and @refusal is some(reason) { <Refused reason={reason}/> }
    if @plan_refusal is some(reason) { <p class="unplannable">{wording.plan_refusal(reason)}</p> }
  </div>
}

view MosaicButton(label: Str, name: Literal, move: Move, is_refused: Bool) {
  <button
    class="two-lines"
    aria-label={label}
    aria-describedby="worth-{name}"
    disabled={is_refused}
    on.click={play.make(move)}
  >
    {label}
    <small id="worth-{name}">
      if not is_refused { <Worth move={move}/> }
    </small>
  </button>
}

// What the move would do to the projection.
view Worth(move: Move) {
  live afterward = projection.after(move)

  if projection.as_it_stands is some(now) and @afterward.score is some(then) {
    {difference(then.lost - now.lost)}
  } else {
    "Working it out…"
  }
}

fn difference(minutes: Int) -> Text {
  if minutes == 0 { return "Makes no difference" }
  "{if minutes > 0 { "Adds" } else { "Takes off" }} {minutes.abs().with_commas()} min"
}

expect [1, 0, -1234].map(difference) == ["Adds 1 min", "Makes no difference", "Takes off 1,234 min"]

view Detour(surges: [Surge]) {
  if surges.first() is some(worst) {
    extra = if worst.trucks > 0 {
      worst.trucks.with_noun("more truck", "more trucks")
    } else {
      worst.cars.with_noun("more car", "more cars")
    }
    danger = surges.first_where(surge => surge.puts_trucks_on_lane(play.streets))
    <p class="detour" class.danger={danger is not none}>
      "The dotted detour is hardest on "
      <StreetName street={worst.street} mark=","/>
      " with {extra}."
      if danger is some(lane) and lane != worst {
        " It also puts trucks on " <StreetName street={lane.street} mark="."/>
      }
    </p>
  } else {
    <p class="detour">"Closing it would add no wear to other streets this week."</p>
  }
}

view Refused(reason: Refusal) {
  <p class="refusal" class.danger={reason is :cuts_off(_) | :short_of(_)}>
    {wording.refusal(reason)}
  </p>
}
