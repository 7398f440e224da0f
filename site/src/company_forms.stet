// The dialogs that rename a company and choose its account manager.
import editing { Draft }
import router
import widgets/dialog
import ../../src/companies { Company }
import ../../src/people { Person }
import ./layout { Field }

pub view RenameDialog(company: Company, on.close) {
  var draft = Draft.of(company.name)

  <dialog.Dialog aria-label="Rename the company" on.close={on.close()}>
    <form
      edits={edit @draft}
      key={company.id}
      on.submit={
        namesake = await Server.companies.namesake(company.id, @draft.text())
        if namesake is some(other) {
          if not await confirm_merge(company, other) { return }
        }

        await Server.companies.rename(company.id, namesake?.id, form)
        if namesake is some(other) { router.replace("/companies/{other.id}") } else { on.close() }
      }
    >
      <h2>"Rename the company"</h2>
      <p class="muted">"To merge it into another company, give it that one's name."</p>
      <Field label="Name" value={edit @draft}/>
      <footer>
        <button type="button" on.click={on.close()}>"Cancel"</button>
        <button class="primary">"Save"</button>
      </footer>
    </form>
  </dialog.Dialog>
}

fn confirm_merge(company: Company, other: Company) -> Bool {
  manager = if other.manager is none { company.manager } else { other.manager }
  whose: Text = if manager is some(kept) { "{kept.name}'s" } else { "unassigned" }
  await dialog.confirm(
    "Merge {company.name} into {other.name}?",
    detail: "Its clients and all their answers will count for {other.name}, which will be {whose}. This can't be undone.",
    accept: "Merge them",
    is_destructive: true,
  )
}

pub view AssignDialog(company: Company, managers: List<Person>, on.close) {
  var draft = Draft.of(company.manager?.id)

  <dialog.Dialog aria-label="Assign the company" on.close={on.close()}>
    <form
      edits={edit @draft}
      key={company.id}
      on.submit={
        await Server.companies.assign(company.id, form)
        on.close()
      }
    >
      <h2>"Assign the company"</h2>
      <p class="muted">"Every manager can still see it and change it."</p>
      <label>
        "Account manager"
        <select value={edit @draft}>
          <option value="">"Unassigned"</option>
          for manager in managers {
            <option value={manager.id}>"{manager.details.name} ({manager.email})"</option>
          }
        </select>
      </label>
      <footer>
        <button type="button" on.click={on.close()}>"Cancel"</button>
        <button class="primary">"Save"</button>
      </footer>
    </form>
  </dialog.Dialog>
}
