// What the chaperone is told about the plots.
import ../rules/party { Party }
import ../rules/plots { Plot }

// The narrator and the help both give this hint, which is a rule and then its details.
pub const delay_rule = "A look only delays a plot."
pub const delay_details = "A schemer who’s interrupted tries again on the next turn. One who has taken a step lies low for a turn, but still takes another if the chance comes."

pub table duty(plot: Plot) -> Str {
  :love_match => "Shelter the good match"
  :bad_match  => "Block the bad match"
  :snooping   => "Thwart the snoop"
  :swapping   => "Foil the magpie"
}

pub fn habit(party: Party, plot: Plot) -> Text {
  heir = party.guest(:heir).first_name
  match plot {
    :love_match => "Two sweethearts court when alone together. They need {plot.goal} meetings."
    :bad_match =>
      "A fortune hunter woos {heir} in any room they share, and wins in {plot.goal} tries."
    :snooping =>
      "Searches a room when alone in it, and gets a scandal from {plot.goal} different rooms."
    :swapping =>
      "Swaps a room’s treasure for junk, under cover of company, and wants {plot.goal} of them."
  }
}
