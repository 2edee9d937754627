// The column beside the map, where the week's decisions are made.
import ../play
import ../saves
import ../selection
import ../wording
import ./crews { Crews }
import ./kiln_panel { KilnPanel }
import ./last_week { LastWeek }
import ./plan_panel { PlanPanel }
import ./repairs { Repairs }
import ./report { Report }
import ./street_card { StreetCard }

pub view Desk() {
  if play.is_partly_loaded {
    <p class="panel unloaded" role="alert">
      "Some of your saved year couldn't be loaded. Playing on will replace that save."
    </p>
  }

  if saves.is_past_unreadable {
    <p class="panel unloaded" role="alert">{wording.unreadable_past}</p>
  }
  if play.year.is_over() { <Review/> } else { <Workbench/> }
  if not play.year.headlines.is_empty() { <LastWeek/> }
  if not play.year.is_over() { <PlanPanel/> }
}

view Review() {
  if selection.street is some(index) {
    <section class="panel chosen" aria-label="Chosen street"><StreetCard index={index}/></section>
  }

  <Report/>
}

view Workbench() {
  <Crews/>
  <section class="panel chosen steady" aria-label="Chosen street" tabindex="-1">
    if selection.street is some(index) {
      <StreetCard index={index}/>
      <Repairs street={index}/>
    } else {
      <Welcome/>
    }
  </section>
  <KilnPanel/>
}

view Welcome() {
  <div class="stack">
    <h2>"Pick a street to mend"</h2>
    <p>
      "You have two crews, a kiln of bright tiles and one year. Keep {play.town.name}'s drivers from losing time to potholes and roadwork."
    </p>
    <p>
      "A "
      <b>"quick fill"</b>
      " is cheap, but soon breaks. A "
      <b>"mosaic"</b>
      " lasts, but closes its street, and a truck that's sent down a sandy lane wears it as much as 40 cars do."
    </p>
    <p>"Click any street on the map, give each crew a job, and go on to the next week."</p>
    <button on.click={selection.choose_worst()}>"Show me the worst street"</button>
  </div>
}
