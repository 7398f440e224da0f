// The dialogs that invite someone and correct their details.
import editing { Draft }
import icons { Icon }
import widgets/combobox { Combobox }
import widgets/dialog
import widgets/toasts
import ../../src/companies
import ../../src/people { CompanyName, Details, UserName }
import ../../src/roles { Role }
import ./layout { Field }
import ./person_questions
import ./suggestions

pub view InviteButton(label: Str, roles: List<Role> = [:client]) {
  var is_asking = false
  var company = ""

  <button class="primary" on.click={(@is_asking, @company) = (true, "")}>
    <Icon name={icons.user_plus}/>{label}
  </button>
  if @is_asking {
    <dialog.Dialog aria-label="New invitation" on.close={@is_asking = false}>
      // The dialog stays open, since clients are usually invited several at a time.
      // allow(unchecked-edit): The fields start blank, and only the suggestions are saved values.
      <form
        on.submit={
          is_sent = await invite(form)
          if not is_sent { return }
          form.reset()
          @company = ""
          toasts.show("The invitation is on its way.", kind: :success)
          Window.focus("invitee-name")
        }
      >
        <h2>"New invitation"</h2>
        <p class="muted">"They'll get an email with a link to choose a password."</p>
        <Field label="Their name" id="invitee-name" name="name" required autocomplete="off"/>
        <CompanyField name="company" typed={@company} on.type={@company = value}/>
        <Field label="Their email" name="email" type="email" required autocomplete="off"/>
        <label>
          "Their role"
          <select name="role">
            for role in roles key role { <option value={role}>{role.name}</option> }
          </select>
        </label>
        if roles.has(:admin) {
          <small class="muted">
            "An admin can demote or disable any other admin, including you."
          </small>
        }
        <footer>
          <button type="button" on.click={@is_asking = false}>"Done"</button>
          <button class="primary">"Invite"</button>
        </footer>
      </form>
    </dialog.Dialog>
  }
}

// Returns false if they think better of it.
fn invite(name: UserName, company: CompanyName, email: Text, role: Role) -> Bool {
  changes = await Server.people.changes_by_inviting(name, company, email, role)
  if changes is some(asked) {
    if not await person_questions.confirm_inviting_again(email, asked) { return false }
  }

  await Server.people.invite(name, company, email, role, agreed: changes)
  true
}

pub view DetailsDialog(id: Str, details: Details, on.close) {
  var draft = Draft.of(details)

  <dialog.Dialog aria-label="Their details" on.close={on.close()}>
    <form
      edits={edit @draft}
      key={id}
      on.submit={
        await Server.people.change_details(id, form)
        on.close()
      }
    >
      <h2>"Their details"</h2>
      <Field label="Their name" value={edit @draft.name} required/>
      <CompanyField
        typed={@draft.company.text()}
        form-part={edit @draft.company}
        on.type={editing.enter(edit @draft.company, value)}
      />
      <footer>
        <button type="button" on.click={on.close()}>"Cancel"</button>
        <button class="primary">"Save"</button>
      </footer>
    </form>
  </dialog.Dialog>
}

// Takes any name, and suggests those that exist.
view CompanyField(typed: Str, on.type: Text, ...Combobox) {
  live existing = Server.companies.list()
  live names = (@existing else []).map(company => Text(company.name))

  <div>
    <label for="their-company">"Their company"</label>
    <Combobox
      id="their-company"
      text={typed}
      options={suggestions.among(@names, typed, name => name)}
      no_options=""
      on.input={on.type(value)}
      on.pick={on.type(value)}
      ...
    >
      view row(name) { {name} }
    </Combobox>
  </div>
}
