// How a fixture looks. Its state shows without color, since color always means paint.
import ../rules/fixture { Fixture, State }
import ../rules/geometry { Rectangle }
import ../rules/ticks { mm }
import ../rules/vector { nearest }
import ./drawing { Area }

// These go under the paintwork, so that no line is hidden. `pixel` is the millimeters in one pixel.
pub view Fixtures(fixtures: [Fixture], pixel: F64) {
  for fixture in fixtures {
    <Area
      area={at_least(fixture.bounds(), 4.0 * pixel)}
      class="fixture {fixture.state.name}"
      stroke-width={pixel}
      stroke-dasharray={dashes(fixture.state, pixel)}
    />
  }
}

// What a fixture has beside its name, where a court has its color.
pub view Mark(state: State, ...rect) {
  <rect
    width="8"
    height="8"
    class="fixture {state.name}"
    stroke-dasharray={dashes(state, 0.7)}
    ...
  />
}

pub view FixtureSwatch(state: State) {
  <svg class="swatch" viewBox="-2 -2 12 12" aria-hidden="true"><Mark state={state}/></svg>
}

fn dashes(state: State, pixel: F64) -> Text {
  if state is :put_away { "{pixel * 3.0}" } else { "none" }
}

// The area, grown about its middle to this many millimeters each way. A curtain is too thin to see
// or to pick up at its true size.
pub fn at_least(area: Rectangle, size: F64) -> Rectangle {
  least = mm(nearest(size))
  Rectangle {
    x: area.x.widened(max(0, least - area.x.length()) / 2),
    y: area.y.widened(max(0, least - area.y.length()) / 2),
  }
}
