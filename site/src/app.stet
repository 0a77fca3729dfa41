// The page. rules/ has the traffic, scene/ draws it, and page/ has the controls around it.
import widgets/toasts
import widgets/tooltips
import ./page/city_map { CityMap, MapKey }
import ./page/close_up { CloseUp }
import ./page/dials { Dials }
import ./page/keys
import ./page/scoreboard { Scoreboard }
import ./page/toolbar { Toolbar }

view Page() {
  <main class="dark" on.keydown={keys.press(event)}>
    <header>
      <h1>"Lights That Count Cars"</h1>
      <p>
        "Brush new junctions onto the map, and see which districts lock solid as traffic rises."
      </p>
    </header>
    <div class="stage"><Toolbar/><CityMap/><MapKey/></div>
    <aside><Dials/><Scoreboard/><CloseUp/></aside>
    <toasts.ToastList/>
    <tooltips.Tooltips/>
  </main>
}
