// Houses and landmarks, drawn from the front as on a picture map.
import ../rules/town { Place, Town }

const roof_colors: List<Literal> = ["#b9765a", "#8b8794", "#a8876a", "#c48f6a"]

pub view Driveways(town: Town) {
  for index, lot in town.buildings() key index {
    <path
      class="driveway"
      d="M {lot.at.moved(90.0, 6.0).svg()} L {town.layout.corners[lot.corner].svg()}"
    />
  }
}

pub view Buildings(town: Town) {
  for index, house in town.houses key index {
    <g class="house" transform="translate({house.at.svg()})">
      <House roof={roof_colors[index % roof_colors.size]} is_wide={index % 3 == 0}/>
    </g>
  }

  for landmark in town.landmarks {
    <g transform="translate({landmark.lot.at.svg()})">
      <ellipse class="shadow" cx="2" cy="17" rx="29" ry="4"/>
      <Landmark place={landmark.place}/>
      <text y="32">{landmark.place.label}</text>
    </g>
  }
}

view House(roof: Literal, is_wide: Bool) {
  <ellipse class="shadow" cx="2" cy="12" rx="16" ry="3"/>
  if is_wide {
    <path class="wall" d="M -13 -2 h 26 v 14 h -26 z M 5 -14 h 4 v 6 h -4 z"/>
    <path class="roof" fill={roof} d="M -16 0 l 5 -10 h 22 l 5 10 z"/>
    <path class="opening" d="M -2 4 h 4 v 8 h -4 z M -10 3 h 4 v 4 h -4 z M 6 3 h 4 v 4 h -4 z"/>
  } else {
    <path class="wall" d="M -10 -3 h 20 v 15 h -20 z"/>
    <path class="roof" fill={roof} d="M -13 -1 l 13 -14 l 13 14 z"/>
    <path class="opening" d="M -6 3 h 5 v 9 h -5 z M 3 3 h 4 v 4 h -4 z"/>
  }
}

view Landmark(place: Place) {
  match place {
    :quarry => {
      <path fill="#9b9891" d="M -28 17 l 7 -20 h 8 l 6 -19 h 16 l 6 15 h 6 l 7 24 z"/>
      <path fill="#c4c0b6" d="M -13 -3 l 6 -19 h 10 l -3 19 z M -28 17 l 7 -20 h 6 l -1 20 z"/>
      <path class="wall" d="M 0 9 h 10 v 8 h -10 z M 11 9 h 10 v 8 h -10 z M 5 1 h 10 v 8 h -10 z"/>
    }
    :mill => {
      <path class="wall" d="M -14 17 l 5 -29 h 18 l 5 29 z"/>
      <path class="roof" fill="#8b8794" d="M -11 -11 q 11 -20 22 0 z"/>
      <path class="opening" d="M -3 8 h 6 v 9 h -6 z"/>
      for degrees in 35..360 by 90 {
        <path
          fill="#85684e"
          transform="translate(0 -12) rotate({degrees})"
          d="M -1 0 v -25 h 8 v 18 h -6 v 7 z"
        />
      }
    }
    :kiln => {
      <path class="smoke" d="M 2 -30 q 6 -7 12 -4 t 11 -3"/>
      <path fill="#b5593c" d="M -21 17 c -4 -26 14 -24 15 -43 h 12 c 1 19 19 17 15 43 z"/>
      <path stroke="#8a3f29" stroke-width="2" d="M -8 -18 h 16 M -17 -3 h 34"/>
      <path fill="#ffc247" d="M -7 17 v -7 a 7 7 0 0 1 14 0 v 7 z"/>
    }
    :depot => {
      <path class="wall" d="M -25 -5 h 50 v 22 h -50 z"/>
      <path
        class="roof"
        fill="#71808f"
        d="M -27 -3 v -16 l 18 10 v -10 l 18 10 v -10 l 18 10 v 6 z"
      />
      <path class="opening" d="M -19 3 h 16 v 14 h -16 z M 3 3 h 16 v 14 h -16 z"/>
    }
    :market => {
      <path class="opening" d="M -21 -6 h 42 v 14 h -42 z"/>
      <path class="wall" d="M -23 7 h 46 v 10 h -46 z M -25 -3 l 5 -15 h 40 l 5 15 z"/>
      <path
        fill="#c4604a"
        d="M -25 -3 l 5 -15 h 8 l -3 15 z M -5 -3 l 1 -15 h 8 l 1 15 z M 15 -3 l -3 -15 h 8 l 5 15 z"
      />
      <path class="produce" d="M -15 5 h 31"/>
    }
    :school => {
      <path class="wall" d="M -24 -3 h 48 v 20 h -48 z"/>
      <path
        class="roof"
        fill="#b9765a"
        d="M -27 -1 l 5 -11 h 44 l 5 11 z M -10 -19 l 10 -12 l 10 12 z"
      />
      <path class="wall" d="M -7 -19 h 14 v 36 h -14 z"/>
      <path
        class="opening"
        d="M -3 6 h 6 v 11 h -6 z M -20 4 h 9 v 7 h -9 z M 11 4 h 9 v 7 h -9 z"
      />
      <circle class="opening" cy="-10" r="3.5"/>
    }
  }
}
