import icons { Icon }
import widgets/toasts
import widgets/tooltips
import ./controls { Controls }
import ./desk/desk { Desk }
import ./map/map { TownMap }
import ./new_town { NewTownDialog }
import ./play
import ./timeline { Timeline }

view Page() {
  <div class="page">
    <header class="masthead">
      <span class="emblem"></span>
      <hgroup>
        <h1>"The Mosaic Road Crew"</h1>
        <p class="town-name">"{play.town.name}, town no. {play.town.seed}"</p>
      </hgroup>
      <button class="ghost" on.click={new_town.ask()}><Icon name={icons.map}/>"New town"</button>
      <Controls/>
    </header>
    <main>
      <div class="board"><TownMap/></div>
      <div class="desk"><Desk/></div>
      <div class="year"><Timeline/></div>
    </main>
    <NewTownDialog/>
    <toasts.ToastList/>
    <tooltips.Tooltips/>
  </div>
}
