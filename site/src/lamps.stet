// A row of little oil lamps, as a town's score.
import ./rules/progress { most_lamps }

pub view LampRow(lit: Int) {
  <span class="lamps" role="img" aria-label="{lit} of {most_lamps} lamps">
    for lamp in 0..most_lamps {
      <svg viewBox="0 0 24 24" class.lit={lamp < lit}>
        <path class="flame" d="M 12 1 C 17 7 17 13 12 13 C 7 13 7 7 12 1 Z"/>
        <path d="M 2 14 H 22 C 21 19 17 20 15 21 L 16 23 H 8 L 9 21 C 7 20 3 19 2 14 Z"/>
      </svg>
    }
  </span>
}
