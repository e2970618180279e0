// A dashboard that replays a spring frost in a vineyard.
import widgets/shortcuts { Command }
import widgets/tooltips
import ./player
import ./views/block_table { BlockTable }
import ./views/estate_map { EstateMap }
import ./views/guide { Guide }
import ./views/inspector { Inspector }
import ./views/notebook { Notebook }
import ./views/pond_gauge { PondGauge }
import ./views/route_list { RouteList }
import ./views/timeline { Timeline }
import ./views/top_bar { TopBar }

type Action = play_or_pause | step(minutes: Int) | previous_event | next_event | open_guide

const commands: List<Command<Action>> = [
  Command { id: :play_or_pause, label: "Play or pause", keys: "k" },
  Command { id: :step(-15), label: "Back 15 minutes", keys: "j" },
  Command { id: :step(15), label: "Forward 15 minutes", keys: "l" },
  Command { id: :step(-1), label: "Back a minute", keys: "," },
  Command { id: :step(1), label: "Forward a minute", keys: "." },
  Command { id: :previous_event, label: "Previous event", keys: "p" },
  Command { id: :next_event, label: "Next event", keys: "n" },
  Command { id: :open_guide, label: "This guide", keys: "?" },
]

var shows_guide = false

fn perform(chosen: Action) {
  match chosen {
    :play_or_pause => player.play_or_pause()
    :step(minutes) => player.seek(player.now + minutes)
    :previous_event => player.seek_previous_event()
    :next_event => player.seek_next_event()
    :open_guide => @shows_guide = true
  }
}

view Page() {
  var listener = shortcuts.Listener()

  <main
    class="dashboard dark"
    on.keydown={if @listener.press(event, commands) is some(chosen) { perform(chosen) }}
  >
    <TopBar on.guide={@shows_guide = true}/>
    <Timeline/>
    <div class="upper"><EstateMap/><BlockTable/><PondGauge/></div>
    <div class="lower"><RouteList/><Inspector/><Notebook/></div>
    if @shows_guide {
      <Guide on.close={@shows_guide = false}><shortcuts.Sheet commands={commands}/></Guide>
    }
    <tooltips.Tooltips/>
  </main>
}
