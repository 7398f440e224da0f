// Ribbons from each group in one round to each group in the other, in the color of their part.
import ../../share/explanation { Move, Part }
import ../../share/score { Group, group_of }
import ../../src/comparison { Comparison }

// From top to bottom. The last is for those who didn't answer.
const lanes: List<Group?> = [some(:fan), some(:neutral), some(:critic), none]

// In the drawing's units.
const stack_height = 220.0
const lane_gap = 18.0
const heading_height = 30.0

// All the clients who went from one lane to another.
data Ribbon { from: Int, to: Int, count: Int, part: Part? }

fn ribbons_for(moves: [Move]) -> List<Ribbon> {
  var ribbons = List<Ribbon>()
  for from, was in lanes {
    for to, became in lanes {
      alike =
        moves.filter(it => it.before.map(group_of) == was and it.after.map(group_of) == became)
      example = alike.first() else continue
      ribbons.push(Ribbon { from, to, count: alike.size, part: example.part() })
    }
  }

  ribbons
}

fn lane_name(lane: Int) -> Text { lanes[lane]?.plural else "No answer" }

pub view FlowChart(compared: Comparison) {
  live ribbons = ribbons_for(compared.movers.map(mover => mover.move))
  live client_height = stack_height / F64(max(1, compared.movers.size))

  fn y(lane: Int, clients_above: Int) -> F64 {
    heading_height + F64(lane) * lane_gap + F64(clients_above) * @client_height
  }

  <figure class="flow-chart">
    <svg viewBox="0 0 400 310" role="group" aria-label="Where each group's clients went">
      for ribbon in @ribbons key (ribbon.from, ribbon.to) {
        Ribbon { from, to, count, part } = ribbon
        left = y(from, clients_in(@ribbons, it => (it.from, it.to) < (from, to)))
        right = y(to, clients_in(@ribbons, it => (it.to, it.from) < (to, from)))
        label = "{lane_name(from)} → {lane_name(to)}: {count}"
        <path
          class={part?.name else "steady"}
          d={outline(left, right, F64(count) * @client_height)}
          role="img"
          aria-label={label}
          data-tip={label}
          tabindex="0"
        />
      }
      for is_later in [false, true] {
        <g class={if is_later { "later" } else { "earlier" }}>
          <text class="heading" x={if is_later { 296 } else { 104 }} y="10">
            {if is_later { compared.later.name } else { compared.earlier.name }}
          </text>
          for lane, group in lanes key lane {
            count = clients_in(@ribbons, it => it.lane(is_later) == lane)
            if count == 0 { continue }
            top = y(lane, clients_in(@ribbons, it => it.lane(is_later) < lane))
            height = F64(count) * @client_height
            <rect
              class={group?.name else "absent"}
              x={if is_later { 291 } else { 99 }}
              y={top}
              width="10"
              height={height}
              rx="2"
            />
            <text class="lane" x={if is_later { 307 } else { 93 }} y={top + height / 2.0}>
              "{lane_name(lane)} {count}"
            </text>
          }
        </g>
      }
    </svg>
    <figcaption class="row">
      for part in Part.all { <small class="key {part.name}">{part.label}</small> }
    </figcaption>
  </figure>
}

fn Ribbon.lane(self, is_later: Bool) -> Int {
  if is_later { @to } else { @from }
}

fn clients_in(ribbons: [Ribbon], is_counted: fn(Ribbon) -> Bool) -> Int {
  ribbons.filter(is_counted).sum(ribbon => ribbon.count)
}

// A band whose top edge curves from the height `left` to the height `right`.
fn outline(left: F64, right: F64, thickness: F64) -> Text {
  (low_left, low_right) = (left + thickness, right + thickness)
  "M110 {left} C200 {left} 200 {right} 290 {right} V{low_right} C200 {low_right} 200 {low_left} 110 {low_left} Z"
}
