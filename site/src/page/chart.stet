// The last few minutes' speeds at each kind of junction, over the traffic that caused them.
import ../rules/census
import ../rules/junction { Kind }
import ../world { Sample }
import ./readings

const width = 288.0
const height = 64.0

// The chart is at least this many samples wide, and squeezes as more come.
const fewest_samples = 120

// The points of each line, for values from 0 to `most`. A value that's missing ends a line.
fn lines(values: [F64?], most: F64) -> List<Text> {
  step = width / F64(max(values.size, fewest_samples) - 1)
  var found = List<Text>()
  for i, value in values {
    y = height * (1 - (value else continue) / most)
    point = "{(F64(i) * step).to_fixed(1)},{y.to_fixed(1)}"
    if i == 0 or values[i - 1] is none {
      found.push(point)
    } else {
      found[found.size - 1].add(" {point}")
    }
  }

  found
}

expect lines([40.0, none, 10.0, 20.0], 40) == ["0.0,0.0", "4.8,48.0 7.3,32.0"]

fn speed_lines(history: [Sample], kind: Kind) -> List<Text> {
  lines(history.map(sample => sample.speeds[Int(kind)]), census.top_speed)
}

fn traffic_area(history: [Sample]) -> Text {
  top = lines(history.map(sample => some(F64(sample.traffic))), 150).join(" ")
  end = width * min(F64(history.size - 1) / F64(fewest_samples - 1), 1)
  "0,{height} {top} {end},{height}"
}

pub view Chart() {
  <figure>
    <svg viewBox="0 0 {width} {height}" role="img" aria-label="A chart of recent speeds">
      <polygon points={traffic_area(readings.history)}/>
      for kind in Kind.all {
        for i, line in speed_lines(readings.history, kind) key i {
          <polyline class="{kind.name}" points={line}/>
        }
      }
    </svg>
    <figcaption>"Average speed over time. The shade is the traffic."</figcaption>
  </figure>
}
