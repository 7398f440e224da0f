// A manager's first screen.
import ../../src/overview
import ../../src/results { Summary }
import ../../src/worth_a_call { FollowUp, PutOffFollowUp }
import ./explanation_card { ExplanationCard }
import ./marks { ClientLink, MoveChips, RoundStatus }
import ./putting_off { PutOffList, PutOffMenu }
import ./round_forms { OpenRoundButton }
import ./trend_chart { TrendCard }

pub view ManagerHome() {
  live loaded = Server.overview.show()

  <title>"Overview"</title>

  shown = @loaded else return
  open = shown.summaries.first_where(summary => summary.round.is_open)

  <header><h1>"Overview"</h1><OpenRoundButton is_offered={open is none}/></header>
  if open is some(summary) {
    <Progress summary={summary} waiting_count={shown.waiting_count}/>
  }
  if shown.compared is some(compared) {
    <div class="chart-and-aside">
      <ExplanationCard compared={compared}>
        <a href="/compare">"See who is behind each part"</a>
      </ExplanationCard>
      <WorthACall follow_ups={shown.follow_ups} put_off={shown.put_off}/>
    </div>
  } else {
    if not shown.summaries.is_empty() {
      <WorthACall follow_ups={shown.follow_ups} put_off={shown.put_off}/>
    }
    <FirstSteps/>
  }

  closed = shown.summaries.filter(summary => not summary.round.is_open)

  if not closed.is_empty() { <TrendCard summaries={closed}/> }
}

view Progress(summary: Summary, waiting_count: Int) {
  live answered = summary.tally.total()
  live asked = @answered + waiting_count

  <section class="card open-round">
    <hgroup><h2>{summary.round.name}</h2><p><RoundStatus round={summary.round}/></p></hgroup>
    <label>
      <span>"{@answered} of {@asked.with_noun("client has", "clients have")} answered"</span>
      <progress value={@answered} max={max(1, @asked)}/>
    </label>
    <a class="button" href="/rounds/{summary.round.id}">"See the answers"</a>
  </section>
}

view WorthACall(follow_ups: List<FollowUp>, put_off: List<PutOffFollowUp>) {
  var is_only_mine = false
  live shown = follow_ups.filter(it => it.is_mine or not @is_only_mine)
  live shown_put_off = put_off.filter(it => it.follow_up.is_mine or not @is_only_mine)

  <section class="card stack">
    <hgroup>
      <h2>"Worth a call ({@shown.size})"</h2>
      <p>"Critics, and those who slipped or went silent."</p>
    </hgroup>
    <div class="segmented" role="group" aria-label="Whose calls">
      <button aria-pressed={not @is_only_mine} on.click={@is_only_mine = false}>"Everyone"</button>
      <button aria-pressed={@is_only_mine} on.click={@is_only_mine = true}>"My companies"</button>
    </div>
    if @shown.is_empty() { <p class="empty">"Nobody"</p> }
    <ul class="list follow-ups">
      for follow_up in @shown key follow_up.client.id {
        <li>
          <ClientLink client={follow_up.client}>
            <small class="muted whose">
              if follow_up.account_manager is some(manager) {
                "{manager.name}'s call"
              } else {
                "Unassigned"
              }
            </small>
          </ClientLink>
          if follow_up.is_noted { <span class="badge success">"Noted"</span> }
          <div class="judged">
            <small class="muted">{follow_up.round.name}</small>
            <MoveChips move={follow_up.move}/>
          </div>
          <PutOffMenu follow_up={follow_up}/>
        </li>
      }
    </ul>
    if not @shown_put_off.is_empty() { <PutOffList follow_ups={@shown_put_off}/> }
  </section>
}

view FirstSteps() {
  <ol class="columns first-steps">
    <li class="card stack">
      <h2><a href="/clients">"Invite your clients"</a></h2>
      <p class="muted">"Each gets an account, and sees only their own answers."</p>
    </li>
    <li class="card stack">
      <h2>"Open a round each quarter"</h2>
      <p class="muted">"Clients say from 0 to 10 how likely they are to recommend you."</p>
    </li>
    <li class="card stack">
      <h2>"See why the score moved"</h2>
      <p class="muted">
        "From the second round on, each change is split into changed minds, new voices and silence."
      </p>
    </li>
  </ol>
}
