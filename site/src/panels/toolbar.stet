// The tools, the settings of the one that's in hand, and a line that says what to do with it.
import icons { Icon }
import ../rules/materials { Material, all_materials }
import ../rules/route { Traveler }
import ../rules/yard { lowest_anchor, wall_height }
import ../scene/strands { Swatch }
import ../state/studio
import ../state/tools { Tool }
import ../state/viewpoint
import ./inputs { MetersField }

pub view Toolbar() {
  <div class="toolbar">
    <div class="segmented tools" role="group" aria-label="Tools">
      for tool in Tool.all {
        <button aria-pressed={tools.tool == tool} on.click={tools.pick(tool)}>
          <ToolIcon tool={tool}/>{tool.label}
        </button>
      }
    </div>
    <div class="settings">
      match tools.tool {
        :select => {}
        :pole | :hook => {
          <MetersField
            label="New height"
            length={tools.anchor_height}
            least={lowest_anchor}
            most={wall_height}
            on.change={tools.pick_height(value)}
          />
          <button class="ghost small" on.click={tools.add_in_the_middle()}>
            "Add without pointing"
          </button>
        }
        :string => <MaterialPicker
          chosen={tools.material}
          label="String with"
          on.pick={tools.pick_material(value)}
        />
        :route => {
          <select
            aria-label="New route for"
            value={tools.traveler}
            on.change={tools.pick_traveler(value)}
          >
            for traveler in Traveler.all { <option value={traveler.name}>{traveler.label}</option> }
          </select>
          <button class="ghost small" on.click={tools.add_in_the_middle()}>
            "Add without pointing"
          </button>
        }
      }
    </div>
  </div>
}

view ToolIcon(tool: Tool) {
  match tool {
    :select => <Icon name={icons.mouse_pointer_2}/>
    :pole => <Icon name={icons.flag_triangle_right}/>
    :hook => <Icon name={icons.anchor}/>
    :string => <Icon name={icons.flower}/>
    :route => <Icon name={icons.route}/>
  }
}

pub view MaterialPicker(chosen: Material, label: Str, on.pick: Material) {
  <div class="materials" role="group" aria-label={label}>
    for material in all_materials key material.label() {
      <button
        class="plain"
        aria-label="{label} {material.label()}"
        aria-pressed={material == chosen}
        data-tip={material.label()}
        on.click={on.pick(material)}
      >
        <Swatch material={material}/>
      </button>
    }
  </div>
}

pub view Hint() {
  <div class="hint">
    <p role="status">{hint()}</p>
    if tools.tied_end is not none or tools.open_route is not none {
      <button class="small primary" on.click={tools.finish()}>"Done"</button>
    }
  </div>
}

fn hint() -> Text {
  if tools.tied_end is some(id) {
    return "{tools.material.label()} from {studio.plan.anchor_name(id)}: click the anchor that it goes to."
  }

  match (tools.tool, viewpoint.is_from_above) {
    (:select, false) =>
      "Drag a strand to set its sag, an anchor to move it, or the ground to look around."
    (:select, true) =>
      "Drag an anchor to move it, or click anything to change it. A tile is 1 m across."
    (:pole, _) => "Click the ground to stand a pole there."
    (:hook, false) =>
      "Click a wall at the height for the hook, or the ground beside one that's cut away."
    (:hook, true) => "Click beside a wall to fix a hook to it."
    (:string, _) if studio.plan.anchors.size < 2 =>
      "A strand needs two anchors, so add some poles or hooks first."
    (:string, _) => "{tools.material.label()}: click the anchor to start from."
    (:route, _) if tools.open_route is none => "Click the ground where the route begins."
    (:route, _) => "Click each place that the route goes to next."
  }
}
