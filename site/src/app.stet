// A planner for the garlands and lights of a five-day wedding in one courtyard.
import widgets/tabs
import ./panels/days { DayTabs }
import ./scene/stage { Stage }

view Page() {
  <div class="app">
    <header class="masthead"><h1>"Marigold Swags"</h1></header>
    <main>
      <DayTabs/>
      <tabs.Panel id="days" class="design"><Stage/></tabs.Panel>
    </main>
  </div>
}
