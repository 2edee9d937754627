import widgets/toasts
import widgets/tooltips
import ./controls { Controls }
import ./desk/desk { Desk }
import ./map/map { TownMap }
import ./play

view Page() {
  <div class="page">
    <header class="masthead">
      <span class="emblem"></span>
      <hgroup>
        <h1>"The Mosaic Road Crew"</h1>
        <p class="town-name">"{play.town.name}, town no. {play.town.seed}"</p>
      </hgroup>
      <Controls/>
    </header>
    <main>
      <div class="board"><TownMap/></div>
      <div class="desk"><Desk/></div>
    </main>
    <toasts.ToastList/>
    <tooltips.Tooltips/>
  </div>
}
