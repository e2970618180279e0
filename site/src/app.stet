// A dashboard that replays a spring frost in a vineyard.
import widgets/tooltips
import ./views/block_table { BlockTable }
import ./views/estate_map { EstateMap }
import ./views/inspector { Inspector }
import ./views/notebook { Notebook }
import ./views/pond_gauge { PondGauge }
import ./views/route_list { RouteList }
import ./views/timeline { Timeline }
import ./views/top_bar { TopBar }

view Page() {
  <main class="dashboard dark">
    <TopBar/>
    <Timeline/>
    <div class="upper"><EstateMap/><BlockTable/><PondGauge/></div>
    <div class="lower"><RouteList/><Inspector/><Notebook/></div>
    <tooltips.Tooltips/>
  </main>
}
