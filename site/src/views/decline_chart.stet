// A lot's germination over the years: what was seen, what's expected, and the point of no recovery.
import ../rules/aging { Batch, germination }
import ../rules/forecast { Forecast }
import ../wording { far_off }

const left = 34.0
const right = 330.0
const top = 16.0
const bottom = 136.0

// The years that the chart covers.
data Span { from: Int, to: Int }

fn span_of(forecast: Forecast, year: Int) -> Span {
  Span { from: forecast.batch.since, to: year + 8 + forecast.years_left.likely.clamp(0, far_off) }
}

fn Span.x(self, year: Int) -> F64 {
  (left + (right - left) * F64(year - @from) / F64(@to - @from)).round_to(1)
}

fn Span.ticks(self) -> List<Int> {
  step = if @to - @from > 70 { 20 } else if @to - @from > 24 { 10 } else { 5 }
  List.filled_by(@to - @from + 1, i => @from + i).filter(year => year % step == 0)
}

fn y_of(share: F64) -> F64 { (bottom - (bottom - top) * share).round_to(1) }

fn curve(span: Span, batch: Batch, life: F64) -> List<Text> {
  List.filled_by(span.to - span.from + 1, i => {
    year = span.from + i
    "{span.x(year)},{y_of(germination(life, batch.age_in(year)))}"
  })
}

// What was seen at home while this seed was in the Arctic needn't lie on its curve.
fn was_away_in(batch: Batch, year: Int) -> Bool {
  batch.stays.any(stay => stay.sent < year <= stay.back)
}

// `true_life` is only known once the curator's term is over.
pub view DeclineChart(forecast: Forecast, year: Int, true_life: F64?) {
  span = span_of(forecast, year)
  (batch, life) = (forecast.batch, forecast.life)
  band = curve(span, batch, life.high) + curve(span, batch, life.low).reversed()
  line_y = y_of(forecast.line)

  <figure class="decline">
    <svg viewBox="0 0 340 156" role="img" aria-label="Germination over the years">
      <rect class="beyond" x={left} y={line_y} width={right - left} height={bottom - line_y}/>
      <Axes span={span}/>
      <polygon class="band" points={band.join(" ")}/>
      <polyline class="likely" points={curve(span, batch, life.likely).join(" ")}/>
      if true_life is some(years) {
        <polyline class="truth" points={curve(span, batch, years).join(" ")}/>
      }
      <line class="brink" x1={left} x2={right} y1={line_y} y2={line_y}/>
      <text class="brink-label" x={left + 5.0} y={bottom - 4.0}>"no recovery"</text>
      <line class="today" x1={span.x(year)} x2={span.x(year)} y1={top - 3.0} y2={bottom}/>
      <text class="today-label" x={span.x(year)} y={top - 6.0}>"now"</text>
      for i, seen in batch.observations key i {
        was_away = was_away_in(batch, seen.year)
        <circle
          class.stayed-home={was_away}
          cx={span.x(seen.year)}
          cy={y_of(F64(seen.trial.sprouted) / F64(seen.trial.seeds))}
          r="3.6"
          data-tip="{seen.year}: {seen.trial.sprouted} of {seen.trial.seeds} sprouted{if was_away { ", of the seed that stayed home" } else { "" }}"
        />
      }
    </svg>
    <figcaption>
      <span><i class="key-seen"></i>"seen"</span>
      if batch.observations.any(seen => was_away_in(batch, seen.year)) {
        <span><i class="key-seen key-stayed"></i>"stayed home"</span>
      }
      <span><i class="key-likely"></i>"estimate"</span>
      <span><i class="key-band"></i>"right 8 times in 10"</span>
      if true_life is not none { <span><i class="key-truth"></i>"truth"</span> }
    </figcaption>
  </figure>
}

view Axes(span: Span) {
  for percent in [0, 50, 100] {
    y = y_of(F64(percent) / 100.0)
    <line class="rule" x1={left} x2={right} y1={y} y2={y}/>
    <text class="percent" x={left - 5.0} y={y + 3.5}>"{percent}%"</text>
  }
  for year in span.ticks() {
    <text class="tick" x={span.x(year)} y={bottom + 14.0}>{year}</text>
  }
}
