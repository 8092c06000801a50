// A color for each candidate, as a hue for the style sheet's `.tinted`.
import ./contest { Candidate }

// Neighbors are far apart on the color wheel. A long list goes round again, a little further on.
const hues = [18, 250, 118, 315, 165, 62, 210, 350, 140, 285]

pub fn hue_of(candidate: Candidate?) -> Int {
  at = candidate else return 0
  hues[at % hues.size] + at / hues.size * 14
}
