// Paving and Pond Balance: how much open water a development owes, in each water level area.
import ./map/site_map { SiteMap }

view Page() {
  <div class="app">
    <main class="workspace">
      <section class="center"><SiteMap/></section>
    </main>
  </div>
}
