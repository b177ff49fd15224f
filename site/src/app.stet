// A planner for the garlands and lights of a five-day wedding in one courtyard.
import icons { Icon }
import widgets/dialog
import widgets/tabs
import widgets/toasts
import widgets/tooltips
import ./panels/ceremony { DaySettings, Routes }
import ./panels/days { DayTabs }
import ./panels/help { HelpButton }
import ./panels/inputs { IconButton }
import ./panels/inspector { Inspector }
import ./panels/summary { Checks, Lengths }
import ./panels/toolbar { Hint, Toolbar }
import ./panels/wedding { WeddingMenu }
import ./scene/stage { Stage }
import ./sheets/crew { CrewSheet }
import ./sheets/order { FlowerOrder }
import ./sheets/rota { LightRota }
import ./state/commands
import ./state/hand
import ./state/studio

table Screen | label: Str {
  design     | "Design"
  flowers    | "Flowers"
  lights     | "Lights"
  crew       | "Crew sheet"
}

var screen = Screen.design

fn open_screen(opened: Screen) {
  hand.let_go()
  @screen = opened
}

view Page() {
  <div class="app" on.keydown={commands.press(event, @screen == :design)}>
    <Masthead/>
    <main>
      <tabs.Panel id="screens" class="screen">
        match @screen {
          :design => <Design/>
          :flowers => <FlowerOrder/>
          :lights => <LightRota/>
          :crew => {
            <DayTabs/>
            <tabs.Panel id="days"><CrewSheet/></tabs.Panel>
          }
        }
      </tabs.Panel>
    </main>
    <dialog.ConfirmDialog/>
    <toasts.ToastList/>
    <tooltips.Tooltips/>
  </div>
}

view Design() {
  // The selection's card is at the top of the sidebar, which may have been scrolled away from
  // there.
  task show_the_selection {
    restart on studio.selection

    await next_draw()
    if studio.selection is not none { Window.scroll("sidebar", 0, 0) }
  }

  <DayTabs/>
  <tabs.Panel id="days" class="design">
    <div class="workbench"><Toolbar/><Stage/><Hint/></div>
    <aside id="sidebar" class="sidebar">
      <Inspector/><Checks/><Routes/><Lengths/><DaySettings/>
    </aside>
  </tabs.Panel>
}

view Masthead() {
  <header class="masthead">
    <h1>"Marigold Swags"</h1>
    <tabs.Tabs
      id="screens"
      class="screens"
      aria-label="Screens"
      items={Screen.all}
      selected={@screen}
      on.select={open_screen(value)}
    >
      view label(screen) { {screen.label} }
    </tabs.Tabs>
    <div class="actions">
      <IconButton
        label="Undo"
        class="ghost"
        disabled={not studio.can_undo}
        on.click={studio.step_back()}
      >
        <Icon name={icons.undo_2}/>
      </IconButton>
      <IconButton
        label="Redo"
        class="ghost"
        disabled={not studio.can_redo}
        on.click={studio.step_forward()}
      >
        <Icon name={icons.redo_2}/>
      </IconButton>
      <HelpButton/>
      <WeddingMenu/>
    </div>
    if studio.is_unreadable {
      <p class="alert warning" role="alert">
        "The plan that this browser saved couldn't be read, so this is the example."
      </p>
    }
  </header>
}
