// How well the chaperone did.
import ./plots { Plot, Step, is_complete }

// The good match should be made by midnight, and every other plot should fall short.
pub fn went_well(steps: [Step], plot: Plot) -> Bool {
  spec taken = steps.count(step => step.plot == plot)
  claim result == match plot {
    :love_match => taken >= 6
    :bad_match => taken < 5
    :snooping | :swapping => taken < 4
  }

  is_complete(steps, plot) == (plot == :love_match)
}

pub type Stars = Int where 0 <= it <= 4

pub fn stars(steps: [Step]) -> Stars { Plot.all.count(plot => went_well(steps, plot)) }
