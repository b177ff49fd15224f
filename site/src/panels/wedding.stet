// The menu for the plan as a whole: the courtyard's size, files, and starting again.
import browser
import icons { Icon }
import json
import uploads
import widgets/dialog
import widgets/menus
import widgets/toasts
import ../rules/example { example_plan }
import ../rules/plan { Plan }
import ../rules/yard { Side, Yard, longest_side, shortest_side }
import ../state/studio
import ../words { Meters, meters }

// This is twice what a browser will store for the page, so a larger file isn't a plan.
const largest_file = 10 * 1024 * 1024

const way_back =
  "Undo brings them back, until you close or reload the page, or edit the plan in another tab."

type Question = size | file

pub view WeddingMenu() {
  var asking: Question? = none

  <menus.Menu class="ghost" aria-label="Plan">
    view label() {
      <Icon name={icons.menu}/><span class="wide-only">"Plan"</span>
    }
    <menus.MenuItem on.click={@asking = :size}>"Courtyard size…"</menus.MenuItem>
    <menus.MenuItem on.click={download()}>"Save to a file"</menus.MenuItem>
    <menus.MenuItem on.click={@asking = :file}>"Open a file…"</menus.MenuItem>
    <menus.MenuItem on.click={start_over(empty_like(studio.plan), "an empty courtyard")}>
      "Start with an empty courtyard"
    </menus.MenuItem>
    <menus.MenuItem on.click={start_over(example_plan(), "the example")}>
      "Start with the example"
    </menus.MenuItem>
  </menus.Menu>
  match @asking {
    some(:size) => <SizeDialog on.close={@asking = none}/>
    some(:file) => <FileDialog on.close={@asking = none}/>
    none => {}
  }
}

// The courtyard and the florist are likely to be the same next time, but every new plan starts
// with no allowances.
fn empty_like(plan: Plan) -> Plan {
  var empty = Plan(plan.yard)
  empty.supplies = plan.supplies
  empty.supplies.light_allowance = 0
  for _, edit terms in empty.supplies.flowers { terms.allowance = 0 }
  empty
}

action start_over(fresh: Plan, name: Text) {
  skip if running

  detail = "All five days will be replaced. {way_back}"
  if await dialog.confirm("Start with {name}?", detail: detail, accept: "Replace") {
    studio.replace_plan(fresh)
  }
}

fn download() {
  Files.download(File([json.encode(studio.plan)], "marigold-swags.json"))
}

view SizeDialog(on.close) {
  var width: Meters? = Meters.units(studio.plan.yard.width)
  var depth: Meters? = Meters.units(studio.plan.yard.depth)
  var is_refused = false

  fn submit() {
    if side_of(@width) is some(across) and side_of(@depth) is some(down) {
      studio.change(plan => plan.resize(Yard { width: across, depth: down }))
      on.close()
    } else {
      @is_refused = true
    }
  }

  <dialog.Dialog aria-label="Courtyard size" on.close={on.close()}>
    <form on.submit={submit()}>
      <h2>"Courtyard size"</h2>
      <p>"The anchors and routes of every day are stretched to fit."</p>
      <label>"West to east, in meters" <input inputmode="decimal" value={edit @width}/></label>
      <label>"North to south, in meters" <input inputmode="decimal" value={edit @depth}/></label>
      if @is_refused {
        <p class="danger" role="alert">
          "Each side has to be from {meters(shortest_side)} to {meters(longest_side)}."
        </p>
      }
      <footer>
        <button type="button" on.click={on.close()}>"Cancel"</button>
        <button class="primary">"Resize"</button>
      </footer>
    </form>
  </dialog.Dialog>
}

fn side_of(typed: Meters?) -> Side? { Side.of((try typed).units) }

view FileDialog(on.close) {
  var is_refused = false

  action open(file: File) {
    skip if running

    text = if Files.size(file) <= largest_file { await Files.read_text(file) } else { none }
    if json.try_decode<Plan>(text else "") is some(opened) {
      studio.replace_plan(opened)
      toasts.show("The plan is open. Undo brings back the one before.", kind: :success)
      on.close()
    } else {
      @is_refused = true
    }
  }

  <dialog.Dialog aria-label="Open a file" on.close={on.close()}>
    <h2>"Open a file"</h2>
    <uploads.DropZone class="empty" on.files={for file in value { open(file) }}>
      <p>"Drop a plan that you saved from this page. It replaces all five days. {way_back}"</p>
      <uploads.FileButton
        accept=".json"
        multiple={false}
        on.files={for file in value { open(file) }}
      >
        "Choose a file"
      </uploads.FileButton>
    </uploads.DropZone>
    if @is_refused {
      <p class="danger" role="alert">"That file isn't a plan that this page can read."</p>
    }
    <footer><button on.click={on.close()}>"Cancel"</button></footer>
  </dialog.Dialog>
}
