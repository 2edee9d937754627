// What each of the two crews is doing.
import icons { Icon }
import ../play
import ../rules/road { Crew }
import ./street_name { StreetName }

pub view Crews() {
  <div class="crews">
    for crew in Crew.all {
      job = play.year.roads.find_where(road => road.crew() == crew)
      <div class="panel crew" class.is-free={job is none}>
        <Icon name={icons.hard_hat}/>
        <div>
          <b>{crew.label}</b>
          <p class="job">
            if job is some(street) {
              "On " <StreetName street={street}/>
            } else {
              "Ready for a job"
            }
          </p>
        </div>
      </div>
    }
  </div>
}
