// The clients behind each part of a comparison.
import ../../share/explanation { Part }
import ../../src/comparison { Comparison, Mover }
import ./marks { Change, ClientLink, MoveChips }

// A longer list is folded until it's asked for.
const short_list = 8

table meaning(part: Part, earlier: Str, later: Str) -> Text {
  :went_silent   | _ | _ => "Answered {earlier}, but not {later}."
  :changed_minds | _ | _ => "Answered both, and switched groups."
  :new_voices    | _ | _ => "Answered {later}, but not {earlier}."
}

pub view Movers(compared: Comparison) {
  live steady = compared.movers.filter(mover => mover.move.part() is none)

  <div class="columns parts">
    for part in Part.all { <PartCard compared={compared} part={part}/> }
  </div>
  if not @steady.is_empty() {
    <details class="card steady">
      <summary>"{@steady.size.with_noun("client", "clients")} stayed in the same group"</summary>
      <MoverList movers={@steady}/>
    </details>
  }
}

view PartCard(compared: Comparison, part: Part) {
  live movers = compared.movers.filter(mover => mover.move.part() == part)
  live lifters = @movers.count(mover => mover.move.effect() > 0)

  <section class="card stack part {part.name}">
    <hgroup>
      <h2 class="key">"{part.label} ({@movers.size})" <Change by={compared.bridge.step(part)}/></h2>
      <p>{meaning(part, compared.earlier.name, compared.later.name)}</p>
    </hgroup>
    if part is :went_silent and @lifters > 0 {
      <p class="alert warning">
        "{@lifters.with_noun("critic", "critics")} went silent. That lifts the score, though nobody said they were happier."
      </p>
    }
    if @movers.is_empty() { <p class="empty">"Nobody"</p> } else { <MoverList movers={@movers}/> }
  </section>
}

// Those who moved the score most come first, and falls come before rises.
view MoverList(movers: List<Mover>) {
  var is_unfolded = false
  live sorted =
    movers.sorted_by(it => (-it.move.effect().abs(), it.move.effect(), it.client.name[..]))
  live shown_count = if @is_unfolded { movers.size } else { min(movers.size, short_list) }

  <ul class="list">
    for mover in @sorted[..@shown_count] key mover.client.id {
      <li class="mover">
        <ClientLink client={mover.client}/>
        <MoveChips move={mover.move}/>
        <Change by={mover.move.effect()}/>
        if mover.is_returning { <span class="badge">"Returning"</span> }
        if not mover.comment.is_blank() { <q class="comment">{mover.comment}</q> }
      </li>
    }
  </ul>
  if @shown_count < movers.size {
    <button class="ghost" on.click={@is_unfolded = true}>"Show all {movers.size}"</button>
  }
}
