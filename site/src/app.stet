import ./controls { PullControls }
import ./stage { Stage }

view Page() {
  <div class="page">
    <header><h1>"The Fridge Door Drawbridge"</h1></header>
    <main>
      <div class="frame"><Stage/></div>
      <div class="panel"><PullControls/></div>
    </main>
  </div>
}
