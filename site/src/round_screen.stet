// One round's results.
import locale
import extra/data_table { DataTable, FilterOption }
import widgets/toasts
import ../../share/score { Group, group_of, Rating, Tally }
import ../../src/clients { Client }
import ../../src/results { Response }
import ../../src/rounds
import ./layout { Shell }
import ./marks { ClientLink, RatingChip, RoundStatus, signed }
import ./round_actions { RoundActions }

view RoundScreen(id: Int) at "/rounds/{id}" in Shell {
  live found = await Server.results.of_round(id)
  live round = @found.summary.round

  <title>{@round.name}</title>
  <header>
    <hgroup><h1>{@round.name}</h1><p><RoundStatus round={@round}/></p></hgroup>
    <div class="row"><RoundActions found={@found}/></div>
  </header>
  <Figures tally={@found.summary.tally}/>
  <div class.chart-and-aside={@round.is_open}>
    <section class="card stack">
      <h2>"How they rated us"</h2>
      <Spread ratings={@found.responses.map(response => response.rating)}/>
    </section>
    if @round.is_open { <Waiting round_id={id} waiting={@found.waiting}/> }
  </div>
  <Responses responses={@found.responses}/>
}

view Figures(tally: Tally) {
  <dl class="stats card">
    <div>
      <dt>"Fans minus critics"</dt>
      <dd>{signed(tally.score())}</dd>
      if tally.points() is some(points) { <dd>"NPS {signed(points)}"</dd> }
    </div>
    for group in Group.all {
      <div>
        <dt class="key {group.name}">"{group.plural}, {group.range}"</dt>
        <dd>"{tally.count(group)}"</dd>
        if tally.total() > 0 {
          <dd>"{locale.percent(F64(tally.count(group)) / F64(tally.total()))} of answers"</dd>
        }
      </div>
    }
  </dl>
}

// A bar for each rating that someone gave.
view Spread(ratings: List<Rating>) {
  live counts = List.filled_by(11, rating => ratings.count(it => it == rating))
  live most = @counts.max() else 0

  <figure class="spread">
    <svg width="100%" height="145" role="img" aria-label="Answers for each rating">
      for rating in 0..=10 if @counts[rating] > 0 {
        count = @counts[rating]
        height = max(2, 120 * count / @most)
        middle = (F64(rating) + 0.5) * 100.0 / 11.0
        <rect
          class={group_of(rating).name}
          x="{middle - 3.5}%"
          y={140 - height}
          width="7%"
          height={height}
          rx="4"
          data-tip="{count.with_noun("client", "clients")} said {rating}"
        />
        <text x="{middle}%" y={129 - height}>"{count}"</text>
      }
      <line x1="0" x2="100%" y1="140" y2="140"/>
    </svg>
    <div class="axis">
      for rating in 0..=10 { <span>"{rating}"</span> }
    </div>
  </figure>
}

view Waiting(round_id: Int, waiting: List<Client>) {
  action remind() {
    skip if running

    count = await Server.rounds.remind(round_id)
    toasts.show(
      "A reminder is on its way to {count.with_noun("client", "clients")}.",
      kind: :success,
    )
  }

  <section class="card stack">
    <div class="row">
      <h2>"Yet to answer ({waiting.size})"</h2>
      if not waiting.is_empty() {
        <button class="small end" on.click={remind()}>"Remind them"</button>
      }
    </div>
    if waiting.is_empty() { <p class="empty">"There's nobody left to wait for."</p> }
    <ul class="list waiting">
      for client in waiting.sorted_by(it => it.name) { <li><ClientLink client={client}/></li> }
    </ul>
  </section>
}

view Responses(responses: List<Response>) {
  live columns = [
    data_table.column("client.name", "Client", width: 260, also_shows: ["client.company"]),
    data_table.column("rating", "Rating", width: 100, cell_class: "card-top"),
    data_table.column(
      "group",
      "Group",
      options: Group.all.map(group => FilterOption { value: group.name, label: group.label }),
      width: 120,
      cell_class: "wide-only",
    ),
    data_table.column("comment", "Reason", sortable: false, cell_class: "wrap"),
  ]
  live table = data_table.table(
    responses.sorted_by(it => it.client.name),
    it => it.client.id,
    @columns,
    default_sort: "rating",
  )

  <section class="card stack">
    <h2>"Answers"</h2>
    <DataTable table={@table} label="Answers" empty="Nobody has answered.">
      view cell(response, field) {
        match field {
          "client.name" => <ClientLink client={response.client}/>
          "rating" => <RatingChip rating={response.rating}/>
          "group" => "{response.group.label}"
          else => <span class="comment">{response.comment}</span>
        }
      }
    </DataTable>
  </section>
}
