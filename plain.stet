// A run as README.md describes it, with each option written where it's used. `sample` is proved to
// give the same samples, so it can't drop or alter an option. Nothing else calls this.

import random
import ./changepoints { Options }
import ./models/model { Model }
import ./posterior { Posterior }
import ./problem { Problem }
import ./rules { Rules }
import ./sampler/places { Places }
import ./sampler/prior { PriorWeights }
import ./segmentation { Segmentation }

pub fn sample<M: Model>(series: M, min_length: Int, options: Options) -> Posterior fails Problem {
  places = Places(series.size(), series.marked_missing(), min_length, options.required)
  var layout = copy places.fewest
  weights = PriorWeights(options.prior, layout, places.open_missing())
  usual_steps = max(layout.size / 30, 1000)
  steps_per_sample = options.steps_per_sample else usual_steps
  burn_in = options.burn_in else (200 * usual_steps)
  if options.samples < 1 { fail :bad_setting("samples") }
  if steps_per_sample < 1 { fail :bad_setting("steps_per_sample") }
  if burn_in < 0 { fail :bad_setting("burn_in") }
  guide = places.guide(series, weights)
  var rng = random.new(options.seed), samples = List<Segmentation>()
  if options.start is :many_pieces { layout.cut_every(8) }
  for _ in 0..burn_in {
    _ = places.step(edit layout, series, weights, guide, edit rng)
  }

  for _ in 0..options.samples {
    for _ in 0..steps_per_sample {
      _ = places.step(edit layout, series, weights, guide, edit rng)
    }

    samples.push(segmentation.draw(places.pick(layout, edit rng), series, edit rng))
  }

  posterior.from_samples(Rules(places.into_gaps(), min_length, options.required), samples)
}
