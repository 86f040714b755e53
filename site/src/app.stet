import widgets/tooltips { Tooltips }
import ./views/plan { Plan }
import ./views/scorecard { Scorecard }
import ./views/toolbar { Toolbar, run_shortcut }

view Page() {
  <div on.keydown={run_shortcut(event)}>
    <Toolbar/>
    <main>
      <div class="stage"><Plan/></div>
      <aside><Scorecard/></aside>
    </main>
    <Tooltips/>
  </div>
}
