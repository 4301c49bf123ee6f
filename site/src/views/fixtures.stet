// How a fixture looks. Its state shows without color, since color always means paint.
import ../rules/fixture { Fixture, State }
import ./drawing { Area, at_least }

// These go under the paintwork, so that no line is hidden. `pixel` is the millimeters in one pixel.
pub view Fixtures(fixtures: [Fixture], pixel: F64) {
  for fixture in fixtures {
    <Area
      area={at_least(fixture.bounds(), 4.0 * pixel)}
      class="fixture {fixture.state.name}"
      stroke-width={pixel}
      stroke-dasharray={dashes(fixture.state, pixel)}
    />
  }
}

// What a fixture has beside its name, where a court has its color.
pub view Mark(state: State, ...rect) {
  <rect
    width="8"
    height="8"
    class="fixture {state.name}"
    stroke-dasharray={dashes(state, 0.7)}
    ...
  />
}

pub view FixtureSwatch(state: State) {
  <svg class="swatch" viewBox="-2 -2 12 12" aria-hidden="true"><Mark state={state}/></svg>
}

fn dashes(state: State, pixel: F64) -> Text {
  if state is :put_away { "{pixel * 3.0}" } else { "none" }
}
