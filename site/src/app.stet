// A dashboard that replays a spring frost in a vineyard.
import widgets/tooltips
import ./views/timeline { Timeline }
import ./views/top_bar { TopBar }

view Page() {
  <main class="dashboard dark">
    <TopBar/>
    <Timeline/>
    <tooltips.Tooltips/>
  </main>
}
