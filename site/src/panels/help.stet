// What the page does, in a few lines, and its shortcuts.
import icons { Icon }
import widgets/dialog
import widgets/shortcuts
import ../state/commands { all_commands }
import ./inputs { IconButton }

pub view HelpButton() {
  var is_open = false

  <IconButton label="Help" class="ghost" on.click={@is_open = true}>
    <Icon name={icons.circle_question_mark}/>
  </IconButton>
  if @is_open {
    <dialog.Dialog aria-label="Help" class="help" on.close={@is_open = false}>
      <div class="columns">
        <div>
          <h2>"Dressing the courtyard"</h2>
          <ol>
            <li>
              <b>"Place poles and hooks"</b>" at their heights. They're shared by all five days."
            </li>
            <li>
              <b>"String"</b>" garlands and lights between them, and drag each one to set its sag."
            </li>
            <li>
              <b>"Draw a route"</b>
              " for the horse, the bride or the guests, with the headroom that it needs."
            </li>
            <li><b>"Clear the checks."</b>" Fix picks the nearest sag that works."</li>
            <li><b>"Order"</b>" from Flowers and Lights, and print a crew sheet for each day."</li>
          </ol>
          <p class="muted">
            "The curves are those of an even strand that doesn't stretch. Nothing is added for wind or "
            "poles that bend, so leave some headroom to spare. Enter an allowance for tying in Flowers "
            "and in Lights. The plan is saved in this browser only."
          </p>
        </div>
        <shortcuts.Sheet commands={all_commands}/>
      </div>
      <footer><button class="primary" on.click={@is_open = false}>"Close"</button></footer>
    </dialog.Dialog>
  }
}
