// One client's answers over time, as a chart and as a list.
import locale
import ../../share/score { group_of }
import ../../src/answers { Entry }
import ./marks { RatingChip }

// More than this many names wouldn't fit under a chart on a phone.
const charted_rounds = 8

// `entries` has every round, with the oldest first.
pub view History(title: Str, entries: List<Entry>) {
  // The rounds before someone's first answer may be from before they were a client.
  live since_first =
    entries[(entries.find_where(it => it.answer is not none) else entries.size)..].list()

  <section class="card stack">
    <h2>{title}</h2>
    if @since_first.is_empty() {
      <p class="empty">"There are no answers yet."</p>
    } else {
      <HistoryChart entries={@since_first[max(0, @since_first.size - charted_rounds)..]}/>
      <ul class="list history">
        for entry in @since_first.reversed() key entry.round.id { <HistoryRow entry={entry}/> }
      </ul>
    }
  </section>
}

view HistoryRow(entry: Entry) {
  <li>
    <RatingChip rating={entry.answer?.rating}/>
    <div>
      <strong>{entry.round.name}</strong>
      if entry.answer is some(answer) and not answer.comment.is_blank() {
        <p class="comment">{answer.comment}</p>
      }
    </div>
    <small class="muted wide-only">
      if entry.round.is_open {
        "Still open"
      } else {
        "Closed {locale.moment_date(entry.round.closes_at)}"
      }
    </small>
  </li>
}

// The line breaks at a round that wasn't answered.
view HistoryChart(entries: List<Entry>) {
  fn x(position: Int) -> F64 { (F64(position) + 0.5) * 100.0 / F64(entries.size) }

  <figure>
    <svg class="history-chart" width="100%" height="200" role="img" aria-label="Ratings by round">
      for rating in [0, 5, 10] {
        <line x1="18" x2="100%" y1={y(rating)} y2={y(rating)}/>
        <text class="tick" x="6" y={y(rating)}>"{rating}"</text>
      }
      for i, entry in entries key entry.round.id {
        rating = entry.answer?.rating else continue
        if entries.get(i + 1)?.answer is some(next) {
          <line class="trail" x1="{x(i)}%" y1={y(rating)} x2="{x(i + 1)}%" y2={y(next.rating)}/>
        }
        <circle class={group_of(rating).name} cx="{x(i)}%" cy={y(rating)} r="14"/>
        <text class="point {group_of(rating).name}" x="{x(i)}%" y={y(rating)}>"{rating}"</text>
      }
    </svg>
    <div class="axis">
      for entry in entries key entry.round.id { <span>{entry.round.name}</span> }
    </div>
  </figure>
}

fn y(rating: Int) -> Int { 180 - 16 * rating }
