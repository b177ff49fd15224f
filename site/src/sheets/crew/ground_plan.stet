// The crew sheet's picture: the courtyard from above, with a label on each anchor that's tied to.
import extra/gestures { Placement }
import ../../scene/camera { Camera, from_above }
import ../../scene/decor { Decor }
import ../../scene/labels { labels_for }
import ../../scene/warnings { Warnings }
import ../../state/studio

pub view GroundPlan() {
  live lens = Camera(studio.plan.yard, from_above, Placement {})
  live labels = labels_for(
    studio.plan.anchors.keys()
      .filter(
        id => studio.plan.is_in_use(id, studio.day)
          or studio.unlit.any(it => it.strand.is_tied_to(id))
      )
      .map(id => (studio.plan.anchor_name(id), @lens.dot(studio.plan.anchor(id).tip())))
  )

  // With hundreds of names, a label can be taller than the courtyard.
  live bottom =
    max(camera.height, @labels.map(label => label.corner.y + label.height).max() else 0.0)

  <svg
    class="scene"
    viewBox="0 0 {camera.width} {@bottom}"
    role="img"
    aria-label="The courtyard from above, with north at the top"
  >
    <Decor
      camera={@lens}
      plan={studio.plan}
      day={studio.day}
      strands={studio.today.strands}
      unlit={studio.unlit}
    >
      <text class="north" x={camera.width - 8.0} y="22">"↑ N"</text>
    </Decor>
    <Warnings camera={@lens} plan={studio.plan} problems={studio.today.problems}/>

    // These show only where a shared label doesn't reach its anchor.
    for name in @labels.flat_map(label => label.names) {
      <g class="leader">
        <path d={camera.path_through([name.at, name.anchor])}/>
        <circle cx={name.anchor.x} cy={name.anchor.y} r="4"/>
      </g>
    }
    for index, label in @labels key index {
      <g class="anchor-label">
        <rect
          x={label.corner.x}
          y={label.corner.y}
          width={label.width}
          height={label.height}
          rx="20"
        />
        for name in label.names {
          <text x={name.at.x} y={name.at.y + 6.0}>{name.text}</text>
        }
      </g>
    }
  </svg>
}
