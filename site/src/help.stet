import widgets/shortcuts
import ./keys
import ./titled_dialog { TitledDialog }

pub view Help(on.close) {
  <TitledDialog heading="How to play" on.close={on.close()}>
    <p>
      "Each week, give your free crews a street to mend. After 52 weeks, the town judges you by the time that you've saved its drivers."
    </p>
    <ul>
      <li>"Drivers take the cheapest open route, counting queues, roadwork and potholes."</li>
      <li>
        "Dark avenues are strong, gray streets are weaker, and sandy lanes crumble under trucks. Cracks mean that a pothole is coming."
      </li>
      <li>
        "Bad weather wears every street, and a thaw is the worst. The strip along the bottom has the whole year's forecast."
      </li>
      <li>
        "A mosaic pays best early in the year, on a busy street. Look at its dotted detour first."
      </li>
      <li>"You can't close a street if that would cut off a house or a landmark."</li>
      <li>"The kiln fires at the start of each season, and spare tiles keep."</li>
      <li>
        "Undo takes back a move: an order, a week, a change to the plan, or a press of a foreman's button. Redo makes it again, until you make another move."
      </li>
      <li>
        "Starting another town doesn't lose your year. Past years keeps the last twelve, to open again."
      </li>
    </ul>
    <h3>"The plan"</h3>
    <p>
      "Plan it adds a mosaic on the chosen street to the plan, with the current glazes and pattern. It takes no crew or tiles until it's begun. The plan holds eight, which you can move up or remove. Next week ignores it, and laying one by hand takes it off."
    </p>
    <h3>"The foreman"</h3>
    <p>
      "Leave a week, or the rest of the season, to the foreman. Each week, the foreman begins every planned mosaic that can be begun, from the top. Any crew that's still free fills the worst street that has two or more potholes, in the glaze with the most to spare beyond the plan's needs. It rests if that's too few, or if no street has two. Then the week passes."
    </p>
    <p>
      "The foreman never fills a lone pothole, since roadwork slows every driver and patched asphalt soon breaks again. Worst street may still choose one, and you can fill it yourself."
    </p>
    <h3>"The projection"</h3>
    <p>
      "Under the map is exactly how the year would end if the foreman ran all the rest, with the plan as it stands. Lay a mosaic and Plan it each say how many lost minutes they would take off that, or add to it."
    </p>
    <shortcuts.Sheet commands={keys.commands}/>
  </TitledDialog>
}
