// Every round, with its score.
import fields
import icons { Icon }
import extra/data_table
import ../../share/score { Tally }
import ../../src/results { Summary }
import ../../src/rounds { Round }
import ./layout { Shell }
import ./marks { Change, GroupBar, RoundStatus, signed }
import ./round_forms { OpenRoundButton }

// `change` is since the round before. An open round has none, since its answers aren't all in.
data RoundRow { round: Round, tally: Tally, answers: Int, score: Int, change: Int?, points: Int? }

RoundRow is fields.Fields

fn rows_for(summaries: [Summary]) -> List<RoundRow> {
  List.filled_by(summaries.size, i => {
    Summary { round, tally } = summaries[i]
    RoundRow {
      round,
      tally,
      answers: tally.total(),
      score: tally.score(),
      change: if i > 0 and not round.is_open {
        tally.score() - summaries[i - 1].tally.score()
      } else {
        none
      },
      points: tally.points(),
    }
  })
}

view RoundsScreen() at "/rounds" in Shell {
  live summaries = await Server.results.summaries()
  live columns = [
    data_table.column("round.name", "Round"),
    data_table.column("round.closes_at", "Status"),
    data_table.column("answers", "Answers"),
    data_table.column("groups", "Fans, neutrals and critics", width: 300, has_data: false),
    data_table.column("score", "Score"),
    data_table.column("change", "Change"),
    data_table.column("points", "NPS"),
  ]
  live table = data_table.table(rows_for(@summaries).reversed(), row => "{row.round.id}", @columns)

  <title>"Rounds"</title>
  <header>
    <hgroup><h1>"Rounds"</h1><p>"A round's score is its fans minus its critics."</p></hgroup>
    if not @summaries.is_empty() {
      <a class="button" href="/answers.csv" rel="external">
        <Icon name={icons.download}/>"Download answers"
      </a>
    }
    <OpenRoundButton is_offered={not @summaries.any(it => it.round.is_open)}/>
  </header>
  <div class="card stack">
    <data_table.Table table={@table} label="All rounds" empty="No round has been opened yet.">
      view cell(row, field) {
        match field {
          "round.name" => <a class="row-link" href="/rounds/{row.round.id}">{row.round.name}</a>
          "round.closes_at" => <RoundStatus round={row.round}/>
          "groups" => <GroupBar tally={row.tally}/>
          "score" => <strong>{signed(row.score)}</strong>
          "change" => if row.change is some(change) { <Change by={change}/> }
          "points" => if row.points is some(points) { {signed(points)} }
          else => "{@table.cell_text(row, field)}"
        }
      }
    </data_table.Table>
    if @table.page_count > 1 { <data_table.Footer table={@table}/> }
  </div>
}
