// Choosing which clients a comparison is of.
import widgets/combobox { Combobox }
import ../../share/scope { Scope }
import ../../src/companies
import ../../src/comparison { Comparison }
import ./suggestions

pub fn compare_address(from: Int, to: Int, scope: Scope) -> Href {
  if scope is :firm { return "/compare?from={from}&to={to}" }
  "/compare?from={from}&to={to}&only={scope.code()}"
}

pub fn narrowed_address(compared: Comparison, scope: Scope) -> Href {
  compare_address(compared.earlier.id, compared.later.id, scope)
}

// `hint` tells two with the same label apart.
data Choice { scope: Scope, label: Text, hint: Text = "" }

pub view ScopePicker(on.pick: Scope) {
  var typed = ""
  live managers = Server.companies.managers()
  live existing = Server.companies.list()
  live choices = (@managers else []).map(it => {
    Choice { scope: :manager(it.id), label: "{it.details.name}'s companies", hint: it.email }
  })
    + [
      Choice { scope: :unassigned, label: "Unassigned", hint: "no account manager" },
      Choice { scope: :no_company, label: "No company", hint: "left blank" },
    ]
    + (@existing else []).map(it => Choice { scope: :company(it.id), label: it.name })

  <div class="row scope-picker">
    <label for="scope">"Narrow to"</label>
    <Combobox
      id="scope"
      data-never-store=""
      placeholder="A company or a manager"
      text={@typed}
      options={suggestions.among(@choices, @typed, choice => choice.label)}
      mode={:auto_highlight}
      on.input={@typed = value}
      on.pick={
        @typed = ""
        on.pick(value.scope)
      }
    >
      view row(choice) {
        <span>{choice.label}</span> <small class="muted">{choice.hint}</small>
      }
    </Combobox>
  </div>
}

pub view ScopeNotice(compared: Comparison) {
  if compared.scope is :firm { return }
  <div class="alert primary row narrowed" role="status">
    <span>
      "Narrowed to " <strong>{compared.scope_name}</strong>
      if compared.scope is :unassigned { ", which includes clients with no company" }
    </span>
    <a class="end" href={narrowed_address(compared, :firm)}>"Show the whole firm"</a>
  </div>
}
