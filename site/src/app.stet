// The page. rules/ has the traffic, scene/ draws it, and page/ has the controls around it.
import widgets/dialog
import widgets/toasts
import widgets/tooltips
import ./page/city_map { CityMap, MapKey }
import ./page/close_up { CloseUp }
import ./page/dials { Dials }
import ./page/kept_runs
import ./page/keys
import ./page/orders
import ./page/scoreboard { Scoreboard }
import ./page/toolbar { Toolbar }
import ./rules/city { City }
import ./rules/junction { Junction }
import ./rules/lane { Lane }
import ./rules/roundabout { Circle }
import ./rules/signal { Signal }
import ./rules/streets { Streets }
import ./rules/trips
import ./strokes { Strokes }
import ./world { World }

// Whatever a handler or a task does, cars and lights only change by way of the proved steps.
claim never uses Lane.leave except [Streets.cross, Streets.park]
claim never uses Lane.join except [Streets.cross, Streets.set_out]
claim never uses Lane.new except [Streets.new]
claim never uses Streets.new except [City.new]
claim never uses Streets.set_out except [trips.start]
claim never uses Streets.cross except [Junction.step]
claim never uses Junction.step except [City.step]
claim never uses City.paint except [Strokes.paint]
claim never uses City.restore except [Strokes.undo]
claim never uses Signal.close_for except [Junction.rebuilt, City.restore]
claim never uses Circle.close_for except [Junction.rebuilt, City.restore]
claim never uses Signal.delay_cycle except [Junction.rebuilt]
claim never uses Junction.rebuilt except [City.paint]
claim never uses City.new except [World.new, World.obey]

// Nothing on the page orders a run again without either a yes, or a check that no layout is lost.
claim before orders.send(order) {
  if order is :run_again(setup) {
    kept_runs.is_layout_safe(next: setup.painting) returned true or dialog.confirm returned true
  }
}

view Page() {
  <main class="dark" on.keydown={keys.press_anywhere(event)}>
    <header>
      <h1>"Lights That Count Cars"</h1>
      <p>
        "Brush new junctions onto the map, and see which districts lock solid as traffic rises."
      </p>
    </header>
    <div class="stage"><Toolbar/><CityMap/><MapKey/></div>
    <aside><Dials/><Scoreboard/><CloseUp/></aside>
    <dialog.ConfirmDialog/>
    <toasts.ToastList/>
    <tooltips.Tooltips/>
  </main>
}
