// What the panels' buttons and their keys do.
import widgets/shortcuts { Command, Keys }
import ../controls { Settings }
import ../play
import ../ring { Ice }

pub type Action =
  | choose(Ice)
  | broom
  | pause
  | hurry
  | look_down
  | label
  | comets
  | next_gap
  | close
  | empty
  | start_over

pub const commands: List<Command<Action>> = [
  Command { id: :choose(:frost), label: "Frost ice", keys: "1" },
  Command { id: :choose(:amber), label: "Amber ice", keys: "2" },
  Command { id: :choose(:rose), label: "Rose ice", keys: "3" },
  Command { id: :choose(:aqua), label: "Aqua ice", keys: "4" },
  Command { id: :broom, label: "Broom", keys: "5" },
  Command { id: :pause, label: "Pause", keys: "p" },
  Command { id: :hurry, label: "Fast forward", keys: "f" },
  Command { id: :look_down, label: "View from above", keys: "v" },
  Command { id: :label, label: "Label the gaps", keys: "l" },
  Command { id: :comets, label: "Let comets bring ice", keys: "c" },
  Command { id: :next_gap, label: "Next gap", keys: "g" },
  Command { id: :close, label: "Close", keys: "escape" },
  Command { id: :empty, label: "Start with no ice" },
  Command { id: :start_over, label: "Start over" },
]

pub fn command(action: Action) -> Command<Action> {
  commands.first_where(listed => listed.id == action) else panic("an action isn't listed")
}

// This is none for an action that isn't a switch.
pub fn is_on(action: Action, settings: Settings) -> Bool? {
  match action {
    :choose(ice) => settings.ice == ice and not settings.has_broom
    :broom => settings.has_broom
    :pause => settings.pace == :paused
    :hurry => settings.pace == :fast
    :look_down => settings.is_from_above
    :label => settings.has_labels
    :comets => settings.has_comets
    :next_gap | :close | :empty | :start_over => none
  }
}

pub fn perform(action: Action) {
  var settings = copy play.settings
  turns_on = is_on(action, settings) == false
  match action {
    :choose(ice) => (settings.ice, settings.has_broom) = (ice, false)
    :broom => settings.has_broom = true
    :pause => settings.pace = if turns_on { :paused } else { :normal }
    :hurry => settings.pace = if turns_on { :fast } else { :normal }
    :look_down => settings.is_from_above = turns_on
    :label => settings.has_labels = turns_on
    :comets => settings.has_comets = turns_on
    :next_gap => play.send(:next_gap)
    :close => play.send(:stop_following)
    :empty => play.send(:empty)
    :start_over => play.send(:start_over)
  }

  play.choose(settings)
}
