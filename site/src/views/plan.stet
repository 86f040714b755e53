// The hole from above.
import ../state/workshop
import ./paths
import ./scenery { Cup, Ground, Rails, Tee }

pub view Plan() {
  <svg id="plan" viewBox={scenery.view_box} role="group" aria-label="Plan of the hole">
    <Ground/>
    <path class="carpet" d={paths.over(workshop.carpet)}/>
    <Rails layout={workshop.layout}/>
    <Tee spot={workshop.layout.tee}/>
    <Cup spot={workshop.layout.cup}/>
  </svg>
}
