// A germination test, drawn seed for seed.
import random
import ../rules/ledger { Trial }

// Turning by the golden angle packs the seeds evenly, as a sunflower does.
const golden_angle = 137.508

// `pattern` decides which of the seeds are the ones that sprouted.
pub view PetriDish(trial: Trial, pattern: Int) {
  live has_sprouted = scatter(trial, pattern)

  <svg class="petri" viewBox="-50 -50 100 100" aria-hidden="true">
    <circle class="glass" r="48"/>
    for i, is_sprout in @has_sprouted key i {
      distance = 39.0 * ((F64(i) + 0.5) / F64(trial.seeds)).sqrt()
      <g transform="rotate({(F64(i) * golden_angle).to_fixed(1)}) translate({distance.to_fixed(1)}) rotate({i * 83})">
        if is_sprout { <path class="sprout" d="M0 0q5 -1 4 4t2 3" pathLength="1"/> }
        <ellipse class.dead={not is_sprout} rx="2.4" ry="1.7"/>
      </g>
    }
  </svg>
}

fn scatter(trial: Trial, pattern: Int) -> List<Bool> {
  var seeds = List.filled_by(trial.seeds, i => i < trial.sprouted), dice = random.new(pattern)
  dice.shuffle(edit seeds)
  seeds
}
