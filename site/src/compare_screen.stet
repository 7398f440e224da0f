// Why the score moved between two rounds.
import router
import ../../share/scope { Scope }
import ../../src/comparison { Comparison }
import ../../src/results
import ../../src/rounds { Round }
import ./company_table { CompanyTable }
import ./explanation_card { ExplanationCard }
import ./flow_chart { FlowChart }
import ./layout { Shell }
import ./movers { Movers }
import ./narrowing { compare_address, ScopeNotice, ScopePicker }

view CompareScreen(from: Int? = none, to: Int? = none, only: Text = "") at "/compare" in Shell {
  live found = await Server.comparison.between(from, to, scope: Scope.with_code(only))
  live summaries = await Server.results.summaries()
  live choices = @summaries.map(summary => summary.round)

  fn compare(one: Int, other: Int) {
    router.push(compare_address(one, other, Scope.with_code(only)))
  }

  <title>"Compare rounds"</title>
  <header>
    <h1>"Compare rounds"</h1>
    if @found is some(Comparison { earlier, later, .. }) {
      <div class="row">
        <RoundPicker
          label="From"
          choices={@choices}
          chosen={earlier.id}
          other={later.id}
          on.pick={compare(value, later.id)}
        />
        <RoundPicker
          label="To"
          choices={@choices}
          chosen={later.id}
          other={earlier.id}
          on.pick={compare(earlier.id, value)}
        />
        <ScopePicker on.pick={router.push(compare_address(earlier.id, later.id, value))}/>
      </div>
    }
  </header>
  if @found is some(compared) {
    <ScopeNotice compared={compared}/>
    if compared.scope is not :firm and compared.movers.is_empty() {
      <p class="empty">
        "Nobody there answered either {compared.earlier.name} or {compared.later.name}."
      </p>
      return
    }
    <div class="chart-and-aside">
      <ExplanationCard compared={compared}/>
      <section class="card stack">
        <h2>"Where everyone went"</h2>
        <FlowChart compared={compared}/>
      </section>
    </div>
    <CompanyTable
      key={(compared.scope.code(), compared.earlier.id, compared.later.id)}
      compared={compared}
    />
    <Movers compared={compared}/>
  } else {
    <p class="empty">"Once there are two rounds, you'll see here why the score moved."</p>
  }
}

view RoundPicker(label: Str, choices: List<Round>, chosen: Int, other: Int, on.pick: Int) {
  <label class="row">
    {label}
    <select value={chosen} on.change={on.pick(value)}>
      for round in choices.reversed() if round.id != other {
        <option value={round.id}>{round.name}</option>
      }
    </select>
  </label>
}
