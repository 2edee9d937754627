// The plan's mosaics, in the order that the foreman tries them.
import icons { Icon }
import ../keys
import ../play
import ../rules/plan { Planned, most_mosaics }
import ../wording
import ./price { Price }
import ./street_name { StreetName }

pub view PlanPanel() {
  live rows = play.year.plan.rows

  <section
    class="panel plan"
    aria-label="The plan"
    tabindex="-1"
    on.keydown={keys.ignore_held_enter(event)}
  >
    <div class="heading">
      <h3>"The plan"</h3>
      <span class="muted">"{@rows.size} of {most_mosaics} mosaics"</span>
    </div>
    if @rows.is_empty() {
      <p class="muted">"Choose a street and press Plan it, and the foreman will lay its mosaic."</p>
    } else {
      <ol>
        for place, row in @rows { <Row place={place} row={row}/> }
      </ol>
    }
  </section>
}

view Row(place: Size, row: Planned) {
  live name = play.streets[row.street].name

  <li>
    <span class="place" aria-hidden="true">"{place + 1}"</span>
    <div class="details">
      <b><StreetName street={row.street}/></b>
      <Price tiles={play.year.tiles_for(row.street, :mosaic(row.design))}/>
      if play.year.refusal(row.street, :mosaic(row.design)) is some(reason) {
        <p class="waiting">"Not yet: {wording.obstacle(reason)}."</p>
      }
    </div>
    <button
      class="icon ghost"
      aria-label="Move {@name} up"
      disabled={place == 0}
      on.click={play.make(:move_up(row.street))}
    >
      <Icon name={icons.arrow_up}/>
    </button>
    <button
      class="icon ghost"
      aria-label="Remove {@name}"
      on.click={play.make(:unplan(row.street))}
    >
      <Icon name={icons.x}/>
    </button>
  </li>
}
