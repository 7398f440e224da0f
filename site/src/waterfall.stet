// The chart that leads from one round's score to the other's. Each part's bar begins where the last
// one ended.
import ../../share/explanation { Bridge, Part }
import ./marks { signed }

// `part` is none for a round's own score.
data Bar { label: Text, part: Part?, from: Int, to: Int }

fn bars_for(bridge: Bridge, earlier: Str, later: Str) -> List<Bar> {
  var level = bridge.start
  var bars: List<Bar> = [Bar { label: earlier, part: none, from: 0, to: level }]
  for part in Part.all {
    bars.push(Bar { label: part.label, part, from: level, to: level + bridge.step(part) })
    level += bridge.step(part)
  }

  bars.push(Bar { label: later, part: none, from: 0, to: bridge.end })
  bars
}

// In pixels. The margin leaves room for a figure above or below a bar.
const plot_height = 210.0
const margin = 30.0

pub view Waterfall(bridge: Bridge, earlier: Str, later: Str) {
  live bars = bars_for(bridge, earlier, later)
  live lowest = min(0, @bars.map(bar => bar.to).min() else 0)
  live highest = max(max(0, @lowest + 1), @bars.map(bar => bar.to).max() else 0)
  live description = @bars.map(bar => "{bar.label} {signed(bar.to - bar.from)}").join(", ")

  fn y(level: Int) -> F64 {
    margin + plot_height * F64(@highest - level) / F64(@highest - @lowest)
  }

  <figure class="waterfall">
    <svg width="100%" height={plot_height + 2.0 * margin} role="img" aria-label={@description}>
      <line class="zero" x1="14" x2="100%" y1={y(0)} y2={y(0)}/>
      <text class="tick" x="4" y={y(0)}>"0"</text>
      for i, bar in @bars key i {
        (start, end) = (y(bar.from), y(bar.to))
        if i + 1 < @bars.size {
          <line class="joint" x1="{20 * i + 16}%" x2="{20 * i + 24}%" y1={end} y2={end}/>
        }
        <rect
          class={bar.part?.name else "total"}
          x="{20 * i + 4}%"
          y={min(start, end)}
          width="12%"
          height={max(2.0, (end - start).abs())}
          rx="4"
        />
        <text
          class="figure"
          x="{20 * i + 10}%"
          y={if bar.to < bar.from { end + 16.0 } else { end - 14.0 }}
        >
          {signed(bar.to - bar.from)}
        </text>
      }
    </svg>
    <div class="axis">
      for i, bar in @bars key i {
        <div>
          if bar.part is none {
            {bar.label}
          } else {
            for word in bar.label.split(' ') { <span class="word">{word}</span>" " }
          }
        </div>
      }
    </div>
  </figure>
}
