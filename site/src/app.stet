import ./controls { PullControls }
import ./navigation { CastlePicker }
import ./notebook { Notebook }
import ./stage { Stage }

view Page() {
  <div class="page">
    <header><h1>"The Fridge Door Drawbridge"</h1><CastlePicker/></header>
    <main>
      <div class="frame"><Stage/></div>
      <div class="panel"><PullControls/><Notebook/></div>
    </main>
  </div>
}
