import ./views/plan { Plan }
import ./views/scorecard { Scorecard }

view Page() {
  <main>
    <div class="stage"><Plan/></div>
    <aside><Scorecard/></aside>
  </main>
}
