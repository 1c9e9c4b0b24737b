// Height against time, over the ground that was below the glider.
import ../game
import ../rules/clock { time_text }
import ../rules/day { Sample }
import ../rules/space { meter }

const width = 360.0
const floor = 76.0
const ceiling = 2000 * meter

// The ticks at the left and right edges, and how many there are between marks on the time axis.
pub data Span { from: Int, to: Int, step: Int }

pub fn Span.x(self, tick: Int) -> F64 { width * F64(tick - @from) / F64(@to - @from) }

pub fn y(height: Int) -> F64 { floor * (1.0 - F64(height) / F64(ceiling)) }

fn Span.points(self, samples: [Sample], height_of: fn(Sample) -> Int) -> Text {
  samples
    .map(sample => "{@x(sample.tick).to_fixed(1)},{y(height_of(sample)).to_fixed(1)}")
    .join(" ")
}

pub view Barogram(
  label: Str,
  span: Span,
  flown: List<Sample>,
  ahead: List<Sample>,
  children: view(),
) {
  cloudbase = game.briefing.weather.cloudbase

  <svg viewBox="0 0 {width} {floor + 14.0}" role="img" aria-label={label}>
    <rect class="sky" width={width} height={floor} rx="4"/>
    <line class="cloudbase" x1="0" x2={width} y1={y(cloudbase)} y2={y(cloudbase)}/>
    <Ground span={span} samples={flown + ahead}/>
    for tick in max(0, span.from + span.step / 3).round_up(span.step)
        ..span.to - span.step / 3 by span.step {
      <text x={span.x(tick)} y={floor + 11.0} text-anchor="middle">{time_text(tick)}</text>
    }
    <polyline class="flown" points={span.points(flown, sample => sample.fix.height)}/>
    <polyline class="ahead" points={span.points(ahead, sample => sample.fix.height)}/>
    children()
  </svg>
}

view Ground(span: Span, samples: List<Sample>) {
  first = samples.first() else return
  last = samples.last() else return
  skyline = span.points(samples, sample => game.terrain.height_at(sample.fix.at))

  <polygon
    class="ground"
    points="{span.x(first.tick)},{floor} {skyline} {span.x(last.tick)},{floor}"
  />
}
