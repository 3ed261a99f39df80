// Paving and Pond Balance: how much open water a development owes, in each water level area.
import icons { Icon }
import widgets/shortcuts
import widgets/toasts
import widgets/tooltips
import ./commands
import ./controls { IconButton }
import ./map/site_map { SiteMap }
import ./panels/balance_panel { BalancePanel, Verdict }
import ./panels/toolbox { Toolbox }
import ./state/document

view Page() {
  var listener = shortcuts.Listener()

  <div
    class="app"
    on.keydown={
      if @listener.press(event, commands.available) is some(action) { commands.run(action) }
    }
  >
    <header class="top">
      <h1><Icon name={icons.waves}/>"Paving and Pond Balance"</h1>
      <IconButton
        class="end"
        label="Undo"
        icon={icons.undo_2}
        disabled={not document.can_undo}
        on.click={commands.run(:undo)}
      />
      <IconButton
        label="Redo"
        icon={icons.redo_2}
        disabled={not document.can_redo}
        on.click={commands.run(:redo)}
      />
    </header>
    <main class="workspace">
      <aside class="left"><Toolbox/></aside>
      <section class="center"><SiteMap/></section>
      <aside class="results">
        <Verdict/>
        <div class="panel"><BalancePanel/></div>
      </aside>
    </main>
    <toasts.ToastList/>
    <tooltips.Tooltips/>
  </div>
}
