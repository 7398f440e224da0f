// One company, with its clients and its score over time.
import ../../share/scope { Scope }
import ../../src/companies
import ../../src/company_scores
import ./clients_screen { ClientTable }
import ./company_forms { AssignDialog, RenameDialog }
import ./layout { Shell }
import ./trend_chart { TrendCard }

view CompanyScreen(id: Text) at "/companies/{id}" in Shell {
  live record = await Server.company_scores.of_company(id)
  live managers = await Server.companies.managers()
  live company = @record.company
  var is_renaming = false
  var is_assigning = false

  <title>{@company.name}</title>
  <header>
    <hgroup>
      <h1>{@company.name}</h1>
      <p>"Account manager: {@company.manager?.name else "Unassigned"}"</p>
    </hgroup>
    <div class="row">
      <button on.click={@is_renaming = true}>"Rename"</button>
      <button on.click={@is_assigning = true}>"Assign"</button>
      <a class="button primary" href="/compare?only={Scope.company(id).code()}">
        "Compare its rounds"
      </a>
    </div>
  </header>
  if @record.summaries.any(summary => summary.tally.total() > 0) {
    <TrendCard summaries={@record.summaries} leaves_gaps={true}/>
  } else {
    <p class="empty">"There are no answers from {@company.name} in any closed round."</p>
  }
  <section class="card stack">
    <h2>"Its clients"</h2>
    <ClientTable roster={@record.roster} label="Its clients" empty="Nobody here is a client now."/>
  </section>
  if @is_renaming {
    <RenameDialog company={@company} on.close={@is_renaming = false}/>
  }
  if @is_assigning {
    <AssignDialog company={@company} managers={@managers} on.close={@is_assigning = false}/>
  }
}
