// The keyboard's shortcuts, with which a whole year can be played.
import widgets/shortcuts { Command }
import ./desk/brush
import ./play
import ./selection

pub type Action = worst_street | fill | mosaic | plan | next_week | foreman | undo | redo

pub const commands: List<Command<Action>> = [
  Command { id: :worst_street, label: "Pick the worst street", keys: "w" },
  Command { id: :fill, label: "Quick fill", keys: "f" },
  Command { id: :mosaic, label: "Lay a mosaic", keys: "m" },
  Command { id: :plan, label: "Plan a mosaic", keys: "p" },
  Command { id: :next_week, label: "Next week", keys: "n" },
  Command { id: :foreman, label: "Leave this week to the foreman", keys: "l" },
  Command { id: :undo, label: "Undo", keys: "u" },
  Command { id: :redo, label: "Redo", keys: "r" },
]

pub fn run(chosen: Action) {
  match chosen {
    :worst_street => if not play.year.is_over() { selection.choose_worst() }
    :fill => if selection.street is some(street) { play.make(:order(street, brush.fill)) }
    :mosaic => if selection.street is some(street) { play.make(:order(street, brush.mosaic)) }
    :plan => if selection.street is some(street) { play.make(:plan(street, brush.design)) }
    :next_week => if not play.year.is_over() { play.make(:pass_week) }
    :foreman => if not play.year.is_over() { play.make(:patient_week) }
    :undo => play.undo()
    :redo => play.redo()
  }
}

// A browser presses the focused button over and over while Enter is held.
pub fn ignore_held_enter(event: KeyEvent) {
  if event.repeat and event.key == "Enter" { event.prevent_default() }
}
