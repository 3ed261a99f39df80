// Paving and Pond Balance: how much open water a development owes, in each water level area.
import icons { Icon }
import widgets/shortcuts
import widgets/toasts
import widgets/tooltips
import ./commands
import ./map/site_map { SiteMap }
import ./panels/balance_panel { BalancePanel, Verdict }
import ./panels/toolbox { Toolbox }
import ./state/document

view Page() {
  var listener = shortcuts.Listener()

  <div
    class="app"
    on.keydown={
      if @listener.press(event, commands.available) is some(action) { commands.run(action) }
    }
  >
    <header class="top">
      <h1><Icon name={icons.waves}/>"Paving and Pond Balance"</h1>
      <button
        class="ghost icon end"
        aria-label="Undo"
        data-tip="Undo"
        disabled={not document.can_undo}
        on.click={commands.run(:undo)}
      >
        <Icon name={icons.undo_2}/>
      </button>
      <button
        class="ghost icon"
        aria-label="Redo"
        data-tip="Redo"
        disabled={not document.can_redo}
        on.click={commands.run(:redo)}
      >
        <Icon name={icons.redo_2}/>
      </button>
    </header>
    <main class="workspace">
      <aside class="left"><div class="toolbox"><Toolbox/></div></aside>
      <section class="center"><SiteMap/></section>
      <aside class="results">
        <Verdict/>
        <div class="panel"><BalancePanel/></div>
      </aside>
    </main>
    <toasts.ToastList/>
    <tooltips.Tooltips/>
  </div>
}
