// How well the chaperone did.
import ./plots { Event, Plot, is_complete }

// The good match should be made by midnight, and every other plot should fall short.
pub fn went_well(events: [Event], plot: Plot) -> Bool {
  spec taken = events.count(event => event.plot == plot)
  claim result == match plot {
    :love_match => taken >= 6
    :bad_match => taken < 5
    :snooping | :swapping => taken < 4
  }

  is_complete(events, plot) == (plot == :love_match)
}

pub type Stars = Int where 0 <= it <= 4

pub fn stars(events: [Event]) -> Stars { Plot.all.count(plot => went_well(events, plot)) }
