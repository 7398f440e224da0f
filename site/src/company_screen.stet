// One company, with its clients and its score over time.
import ../../src/company_scores
import ./clients_screen { ClientTable }
import ./layout { Shell }
import ./trend_chart { TrendCard }

view CompanyScreen(id: Text) at "/companies/{id}" in Shell {
  live record = await Server.company_scores.of_company(id)
  live company = @record.company

  <title>{@company.name}</title>
  <header>
    <hgroup>
      <h1>{@company.name}</h1>
      <p>"Account manager: {@company.manager?.name else "Unassigned"}"</p>
    </hgroup>
  </header>
  if @record.summaries.any(summary => summary.tally.total() > 0) {
    <TrendCard summaries={@record.summaries} leaves_gaps={true}/>
  } else {
    <p class="empty">"There are no answers from {@company.name} in any closed round."</p>
  }
  <section class="card stack">
    <h2>"Its clients"</h2>
    <ClientTable roster={@record.roster} label="Its clients" empty="Nobody here is a client now."/>
  </section>
}
