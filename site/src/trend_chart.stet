// The score over time. Each round has its fans above the line and its critics below.
import ../../share/score { Tally }
import ../../src/results { Summary }
import ./marks { signed }

const charted_rounds = 8

// In pixels.
const plot_height = 200.0
const margin = 16.0

// `summaries` has the oldest round first. With `leaves_gaps`, a round with no answers has no score.
pub view TrendCard(summaries: List<Summary>, leaves_gaps: Bool = false) {
  live recent = summaries[max(0, summaries.size - charted_rounds)..].list()
  live most_fans = max(1, @recent.map(it => it.tally.fans).max() else 0)
  live most_critics = @recent.map(it => it.tally.critics).max() else 0
  live slot = 100.0 / F64(max(1, @recent.size))

  fn x(position: Int) -> F64 { (F64(position) + 0.5) * @slot }
  fn length(clients: Int) -> F64 { plot_height * F64(clients) / F64(@most_fans + @most_critics) }
  fn y(level: Int) -> F64 { margin + length(@most_fans - level) }
  fn is_gap(tally: Tally) -> Bool { leaves_gaps and tally.total() == 0 }

  <section class="card stack trend">
    <div class="row">
      <h2>"Round by round"</h2>
      <small class="key fan end">"Fans"</small>
      <small class="key critic">"Critics"</small>
      <small class="key total">"Score"</small>
    </div>
    <figure>
      <svg
        width="100%"
        height={plot_height + 2.0 * margin}
        role="img"
        aria-label="The score in each closed round"
      >
        for i, Summary { round, tally } in @recent key round.id {
          (left, width) = (x(i) - @slot / 4.0, @slot / 2.0)
          <rect
            class="fan"
            x="{left}%"
            y={y(tally.fans)}
            width="{width}%"
            height={length(tally.fans)}
            data-tip="Fans: {tally.fans}"
          />
          <rect
            class="critic"
            x="{left}%"
            y={y(0)}
            width="{width}%"
            height={length(tally.critics)}
            data-tip="Critics: {tally.critics}"
          />
        }
        <line class="zero" x1="0" x2="100%" y1={y(0)} y2={y(0)}/>
        for i, Summary { round, tally } in @recent key round.id {
          level = y(tally.score())
          if is_gap(tally) { continue }
          if @recent.get(i + 1) is some(next) and not is_gap(next.tally) {
            <line
              class="total"
              x1="{x(i)}%"
              y1={level}
              x2="{x(i + 1)}%"
              y2={y(next.tally.score())}
            />
          }
          <circle class="total" cx="{x(i)}%" cy={level} r="15"/>
          <text x="{x(i)}%" y={level}>{signed(tally.score())}</text>
        }
      </svg>
      <div class="axis">
        for Summary { round, tally } in @recent key round.id {
          <a href="/rounds/{round.id}">
            {round.name}
            if is_gap(tally) { <small>"No answers"</small> }
          </a>
        }
      </div>
    </figure>
  </section>
}
