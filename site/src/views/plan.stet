// The hole from above.
import ../state/workshop
import ./paths
import ./putts { Trails }
import ./scenery { Cup, Ground, Rails, Tee }

pub view Plan() {
  <svg id="plan" viewBox={scenery.view_box} role="group" aria-label="Plan of the hole">
    <Ground/>
    <path class="carpet" d={paths.over(workshop.carpet)}/>
    <Trails/>
    <Rails layout={workshop.layout}/>
    <Tee spot={workshop.layout.tee}/>
    <Cup spot={workshop.layout.cup}/>
  </svg>
}
