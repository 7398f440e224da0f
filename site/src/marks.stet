// The small figures that look the same on every screen.
import locale
import ../../share/explanation { Move }
import ../../share/score { Group, group_of, Rating, Tally }
import ../../src/clients { Client }
import ../../src/people { Standing }
import ../../src/rounds { Round }

// A number with its sign, such as +3 or −3.
pub fn signed(number: Int) -> Text {
  if number > 0 { "+{number}" } else if number < 0 { "−{-number}" } else { "0" }
}

// A rating in its group's color, or a dash if there was no answer.
pub view RatingChip(rating: Rating?, ...span) {
  <span class="rating {rating.map(group_of)?.name else "unanswered"}" ...>
    if rating is some(given) {
      "{given}"
    } else {
      <span role="img" aria-label="No answer">"–"</span>
    }
  </span>
}

pub view MoveChips(move: Move) {
  <span class="chips"><RatingChip rating={move.before}/>"→"<RatingChip rating={move.after}/></span>
}

pub view Change(by: Int) {
  <strong class="change" class.success={by > 0} class.danger={by < 0} class.muted={by == 0}>
    {signed(by)}
  </strong>
}

// Each group's share of a round's answers.
pub view GroupBar(tally: Tally) {
  <div class="group-bar">
    for group in Group.all if tally.count(group) > 0 {
      label = "{group.plural}: {tally.count(group)}"
      <span
        class={group.name}
        style.flex-grow="{tally.count(group)}"
        role="img"
        aria-label={label}
        data-tip={label}
      >
        "{tally.count(group)}"
      </span>
    }
  </div>
}

pub view RoundStatus(round: Round) {
  if round.is_open {
    <span class="status success">"Open until {locale.date_time(round.closes_at)}"</span>
  } else {
    <span class="muted">"Closed {locale.moment_date(round.closes_at)}"</span>
  }
}

pub view ClientLink(client: Client, children: view()) {
  <div class="client">
    <a href="/clients/{client.id}">{client.name}</a>
    <small class="muted">{client.company}</small>
    children()
  </div>
}

pub view StandingBadge(standing: Standing) {
  match standing {
    :active => <span class="status success">"Active"</span>
    :invited => <span class="status warning">"Invited"</span>
    :disabled => <span class="status">"Disabled"</span>
  }
}
