import site
import widgets/tabs
import widgets/toasts { ToastList }
import widgets/tooltips { Tooltips }
import ./state/clubhouse
import ./views/build_sheet { BuildSheet }
import ./views/inspector { Inspector }
import ./views/lumber_order { LumberOrder }
import ./views/materials_form { MaterialsForm }
import ./views/plan { Plan }
import ./views/putt_map { PuttMap }
import ./views/scorecard { Scorecard }
import ./views/toolbar { Toolbar, run_shortcut }
import ./views/try_putt { TryPutt }
import ./views/warnings { Warnings }

// The site works from any folder of a club's web space.
const config = site.Config { base: "./" }

// Nothing is saved except by the one function that first looks for work that it would erase.
claim never uses Storage.set except [clubhouse.save]

view Page() {
  <div on.keydown={run_shortcut(event)}>
    <Toolbar/>
    <tabs.Panel id="holes" class="hole">
      <main>
        <div class="bench">
          <div class="stage">
            <Plan/>
            <Inspector/>
            <PuttMap/>
          </div>
          <aside>
            <Scorecard/>
            <Warnings/>
            <TryPutt/>
            <MaterialsForm/>
          </aside>
        </div>
        <BuildSheet/>
        <LumberOrder/>
      </main>
    </tabs.Panel>
    <ToastList/>
    <Tooltips/>
  </div>
}
