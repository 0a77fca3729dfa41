// The page. rules/ has the traffic, scene/ draws it, and page/ has the controls around it.
import widgets/tooltips
import ./page/city_map { CityMap }
import ./page/toolbar { Toolbar }

view Page() {
  <main class="dark">
    <header>
      <h1>"Lights That Count Cars"</h1>
      <p>
        "Rush hour is building. Brush new junctions onto the map, and see which districts lock solid."
      </p>
    </header>
    <div class="stage"><Toolbar/><CityMap/></div>
    <tooltips.Tooltips/>
  </main>
}
