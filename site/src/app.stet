// Paving and Pond Balance: how much open water a development owes, in each water level area.
import icons { Icon }
import ./map/site_map { SiteMap }
import ./panels/balance_panel { BalancePanel, Verdict }

view Page() {
  <div class="app">
    <header class="top">
      <h1><Icon name={icons.waves}/>"Paving and Pond Balance"</h1>
    </header>
    <main class="workspace">
      <section class="center"><SiteMap/></section>
      <aside class="results">
        <Verdict/>
        <div class="panel"><BalancePanel/></div>
      </aside>
    </main>
  </div>
}
