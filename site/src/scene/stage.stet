// The picture of the courtyard.
import extra/gestures { Placement }
import ../state/studio
import ./camera { Camera, from_the_roof, height, width }
import ./decor { Decor }
import ./warnings { Warnings }

pub view Stage() {
  live camera = Camera(studio.plan.yard, from_the_roof, Placement {})

  <div class="stage scene" class.after-dark={studio.ceremony.is_after_dark}>
    <svg id="courtyard" viewBox="0 0 {width} {height}" role="group" aria-label="Courtyard">
      <Decor camera={@camera} plan={studio.plan} day={studio.day} strands={studio.today.strands}/>
      <Warnings camera={@camera} plan={studio.plan} problems={studio.today.problems}/>
    </svg>
  </div>
}
