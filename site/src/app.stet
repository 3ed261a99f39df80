// Paving and Pond Balance: how much open water a development owes, in each water level area.
import icons { Icon }
import widgets/shortcuts
import widgets/toasts
import widgets/tooltips
import ./commands
import ./controls { IconButton }
import ./exchange { ExportButton, ImportButton }
import ./help { Help }
import ./map/site_map { SiteMap }
import ./panels/balance_panel { BalancePanel, Verdict }
import ./panels/toolbox { Toolbox }
import ./plan_menu { PlanMenu, PlanTitle }
import ./sheet { Sheet }
import ./state/document
import ./state/editor
import ./state/pointer
import ./state/typing

var shows_sheet = false

fn show_sheet() {
  pointer.forget()
  @shows_sheet = true
}

// The browser's own Print command gets the sheet too.
task show_sheet_for_printing {
  loop {
    await Window.wait_for(["beforeprint"])

    // The field has to be still there when its change is handled.
    typing.finish()
    await next_draw()
    show_sheet()
  }
}

view Page() {
  var listener = shortcuts.Listener()

  <div
    class="app"
    on.keydown={
      if not @shows_sheet and @listener.press(event, commands.available) is some(action) {
        commands.run(action)
      }
    }
  >
    <header class="top">
      <h1><Icon name={icons.waves}/><span>"Paving and Pond Balance"</span></h1>
      if @shows_sheet { <SheetButtons/> } else { <MapButtons/> }
    </header>
    if @shows_sheet { <main class="desk"><Sheet/></main> } else { <Workspace/> }
    <toasts.ToastList/>
    <tooltips.Tooltips/>
  </div>
}

view Workspace() {
  <main class="workspace">
    <aside class="left"><Toolbox/></aside>
    <section class="center"><SiteMap/></section>
    <aside class="results">
      <Verdict/>
      if document.is_unreadable {
        <p class="alert warning">
          "The plan in this browser couldn't be read, so this is the example."
        </p>
      }
      <div class="panel"><BalancePanel/></div>
    </aside>
  </main>
}

view MapButtons() {
  <PlanTitle/>
  <IconButton
    class="push"
    label="Undo"
    icon={icons.undo_2}
    disabled={not document.can_undo and editor.sketch.is_empty()}
    on.click={commands.run(:undo)}
  />
  <IconButton
    label="Redo"
    icon={icons.redo_2}
    disabled={not document.can_redo}
    on.click={commands.run(:redo)}
  />
  <PlanMenu/>
  <ImportButton/>
  <ExportButton/>
  <Help/>
  <button class="primary" on.click={show_sheet()}>
    <Icon name={icons.file_text}/>"Balance sheet"
  </button>
}

view SheetButtons() {
  <button class="push" on.click={@shows_sheet = false}>
    <Icon name={icons.arrow_left}/>"Back to the map"
  </button>
  <button class="primary" autofocus on.click={Window.print()}>
    <Icon name={icons.printer}/>"Print"
  </button>
}
