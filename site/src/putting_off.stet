// Putting off a call from "Worth a call", and the folded list of those that are put off.
import icons { Icon }
import locale
import widgets/menus { Menu, MenuItem }
import widgets/toasts
import ../../share/delays
import ../../src/put_offs
import ../../src/worth_a_call { FollowUp, PutOffFollowUp }
import ./marks { ClientLink }

// This isn't in the view, whose row goes once the call is put off.
action put_off(client_id: Text, name: Text, days: Int) {
  skip if running for client_id

  await Server.put_offs.put_off(client_id, days)
  toasts.show("The call to {name} is put off for {days} days.", kind: :success)
}

pub view PutOffMenu(follow_up: FollowUp) {
  <Menu
    class="ghost icon small"
    data-tip="Put off"
    aria-label="Put off the call to {follow_up.client.name}"
  >
    view label() { <Icon name={icons.alarm_clock}/> }
    if follow_up.may_put_off {
      for days in delays.allowed_days {
        <MenuItem on.click={put_off(follow_up.client.id, follow_up.client.name, days)}>
          "Put off for {days} days"
        </MenuItem>
      }
    } else {
      <MenuItem class="reason" disabled on.click={}>
        "A critic in the open round can't be put off."
      </MenuItem>
    }
  </Menu>
}

pub view PutOffList(follow_ups: List<PutOffFollowUp>) {
  <details class="put-off">
    <summary>"Put off ({follow_ups.size})"</summary>
    <ul class="list">
      for it in follow_ups key it.follow_up.client.id {
        client = it.follow_up.client
        <li>
          <ClientLink client={client}>
            <small class="muted">
              "By {it.manager_name}, until {locale.moment_date(it.until)}"
            </small>
          </ClientLink>
          <button
            class="small"
            aria-label="Bring back the call to {client.name}"
            on.click={await Server.put_offs.bring_back(client.id)}
          >
            "Bring back"
          </button>
        </li>
      }
    </ul>
  </details>
}
