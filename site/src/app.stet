import icons { Icon }
import widgets/shortcuts
import widgets/toasts
import widgets/tooltips
import ./controls { Controls }
import ./desk/desk { Desk }
import ./foreman_bar { ForemanBar }
import ./help { Help }
import ./keys
import ./ledger { Ledger }
import ./map/map { TownMap }
import ./new_town { NewTownDialog }
import ./notices
import ./past_years { PastYears }
import ./play
import ./rules/session
import ./saves
import ./selection
import ./timeline { Timeline }

// No handler can stack up copies of a notice.
claim never uses toasts.show except [notices.show_once]

// No handler makes a move, Undo or Redo unless it has found that its tab is up to date.
claim before session.Session.make { saves.catch_up returned false }
claim before session.Session.undo { saves.catch_up returned false }
claim before session.Session.redo { saves.catch_up returned false }

var shows_ledger = false
var shows_past = false
var shows_help = false
var listener = shortcuts.Listener()

view Page() {
  <div
    class="page"
    on.keydown={
      chosen = @listener.press(event, keys.commands) else return

      // A key that's held would take back weeks of play in a second.
      if not event.repeat { keys.run(chosen) }
    }
  >
    <header class="masthead">
      <span class="emblem"></span>
      <hgroup>
        <h1>"The Mosaic Road Crew"</h1>
        <p class="town-name">"{play.town.name}, town no. {play.town.seed}"</p>
      </hgroup>
      <div class="tools">
        <button class="ghost" disabled={play.year.is_over()} on.click={selection.choose_worst()}>
          <Icon name={icons.crosshair}/>"Worst street"
        </button>
        <button class="ghost" on.click={@shows_ledger = true}>
          <Icon name={icons.list}/>"Ledger"
        </button>
        <button class="ghost" on.click={new_town.ask()}><Icon name={icons.map}/>"New town"</button>
        <button class="ghost" on.click={@shows_past = true}>
          <Icon name={icons.history}/>"Past years"
        </button>
        <button class="ghost" on.click={@shows_help = true}>
          <Icon name={icons.book_open}/>"Help"
        </button>
      </div>
      <Controls/>
    </header>
    <main>
      <div class="board">
        <TownMap/>
        if not play.year.is_over() { <ForemanBar/> }
      </div>
      <div class="desk"><Desk/></div>
      <div class="year"><Timeline/></div>
    </main>
    if @shows_ledger { <Ledger on.close={@shows_ledger = false}/> }
    if @shows_past { <PastYears on.close={@shows_past = false}/> }
    if @shows_help { <Help on.close={@shows_help = false}/> }
    <NewTownDialog/>
    <toasts.ToastList/>
    <tooltips.Tooltips/>
  </div>
}
