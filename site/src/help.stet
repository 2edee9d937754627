import widgets/dialog { Dialog }
import widgets/shortcuts
import ./keys

pub view Help(on.close) {
  <Dialog aria-label="How to play" on.close={on.close()}>
    <div class="row">
      <h2>"How to play"</h2>
      <button class="end" on.click={on.close()}>"Close"</button>
    </div>
    <p>
      "Each week, give your free crews a street to mend. After 52 weeks, the town judges you by the time that you've saved its drivers."
    </p>
    <ul>
      <li>"Drivers take the cheapest open route, counting queues, roadwork and potholes."</li>
      <li>
        "Dark avenues are strong, gray streets are weaker, and sandy lanes crumble under trucks. Cracks mean that a pothole is coming."
      </li>
      <li>
        "Bad weather wears every street, and a thaw is the worst. The strip along the bottom has the whole year's forecast."
      </li>
      <li>
        "A mosaic pays best early in the year, on a busy street. Look at its dotted detour first."
      </li>
      <li>"You can't close a street if that would cut off a house or a landmark."</li>
      <li>"The kiln fires at the start of each season, and spare tiles keep."</li>
      <li>
        "Undo takes back an order or a week. Redo makes it again, until you make another move."
      </li>
      <li>
        "Starting another town doesn't lose your year. Past years keeps the last twelve, to open again."
      </li>
    </ul>
    <shortcuts.Sheet commands={keys.commands}/>
  </Dialog>
}
