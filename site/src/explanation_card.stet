// A comparison's headline and its chart.
import ../../src/comparison { Comparison }
import ./story
import ./waterfall { Waterfall }

pub view ExplanationCard(compared: Comparison, children: view()) {
  var wants_points = false
  live points = if @wants_points { compared.points } else { none }
  live is_in_points = @points is not none
  live bridge = @points else compared.bridge

  <section class="card stack">
    <div class="row">
      <hgroup>
        <h2 class="headline">
          {story.headline(if @is_in_points { "NPS" } else { "The score" }, @bridge)}
        </h2>
        <p>{story.main_reason(@bridge)}</p>
      </hgroup>
      <div class="segmented end" role="group" aria-label="Measure">
        <button aria-pressed={not @is_in_points} on.click={@wants_points = false}>
          "Fans − critics"
        </button>
        <button
          aria-pressed={@is_in_points}
          disabled={compared.points is none}
          on.click={@wants_points = true}
        >
          "NPS"
        </button>
      </div>
    </div>
    if compared.later.is_open {
      <p class="alert warning">
        "{compared.later.name} is still open, so clients who haven't answered yet count as silent."
      </p>
    }
    <Waterfall bridge={@bridge} earlier={compared.earlier.name} later={compared.later.name}/>
    if @is_in_points {
      <small class="muted">
        "The Net Promoter Score is fans minus critics as a percentage of all answers, so even a neutral moves it by coming or going."
      </small>
    } else if compared.points is none {
      <small class="muted">
        "There's no NPS for this comparison, since no client answered both {compared.earlier.name} and {compared.later.name}."
      </small>
    }
    children()
  </section>
}
