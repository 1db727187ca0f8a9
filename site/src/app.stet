// Ardoise turns growers' case prices into shelf prices.
import icons { Icon }
import widgets/tooltips
import ./views/overview { Overview }
import ./views/price_table { PriceTable }

view Page() {
  <div class="app">
    <header class="masthead">
      <Icon name={icons.grape}/>
      <h1>"Ardoise"</h1>
      <p>"From growers' costs to shelf prices"</p>
    </header>
    <main>
      <Overview/>
      <PriceTable/>
    </main>
    <tooltips.Tooltips/>
  </div>
}
