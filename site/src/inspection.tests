test "a light that Undo holds at red is shown as coming, and not as green" {
  var city = City(1, _ => :timed)
  for _ in 0..40 { city.step(100) }
  var waiting = 0
  replaced = List.filled_by(200, id => city.paint(id, :roundabout))
  for _ in 0..20 { city.step(100) }
  for id, was in replaced {
    city.restore(id, was else panic("it should have been replaced"))
    signal = city.junctions[id].signal() else panic("it should be a light")
    if signal.green_for() < 0 or signal.closure.is_over() { continue }
    expect Inspection.of(city, id).scores[Int(signal.phase)].showing == :coming
    waiting += 1
  }

  expect waiting > 0
}
