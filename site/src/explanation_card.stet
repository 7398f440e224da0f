// A comparison's headline and its chart.
import ../../src/comparison { Comparison }
import ./story
import ./waterfall { Waterfall }

pub view ExplanationCard(compared: Comparison) {
  <section class="card stack wide">
    <hgroup>
      <h2 class="headline">{story.headline("The score", compared.bridge)}</h2>
      <p>{story.main_reason(compared.bridge)}</p>
    </hgroup>
    if compared.later.is_open {
      <p class="alert warning">
        "{compared.later.name} is still open, so clients who haven't answered yet count as silent."
      </p>
    }
    <Waterfall
      bridge={compared.bridge}
      earlier={compared.earlier.name}
      later={compared.later.name}
    />
  </section>
}
