// How it all turned out.
import ../rules/party { Party }
import ../rules/plots { Plot }
import ../rules/verdict { Stars }

pub table headline(stars: Stars) -> Str {
  0 => "The Scandal of the Season"
  1 => "You Meant Well"
  2 => "People Will Talk"
  3 => "Very Nearly Respectable"
  4 => "The Perfect Chaperone"
}

pub fn outcome(party: Party, plot: Plot, is_complete: Bool) -> Text {
  lead = party.guest(plot.lead).first_name
  beloved = party.guest(:beloved).first_name
  heir = party.guest(:heir).first_name
  match plot {
    :love_match if is_complete => "{lead} and {beloved} are engaged! You saw nothing, beautifully."
    :love_match => "{lead} and {beloved} leave in separate cars, with everything still to say."
    :bad_match if is_complete => "{heir} is to marry {lead}, who is already pricing the furniture."
    :bad_match => "{heir}’s fortune is safe. {lead} has to borrow the train fare home."
    :snooping if is_complete => "{lead} has sold the family’s secrets to the morning papers."
    :snooping => "{lead} goes home with half a story and a splinter."
    :swapping if is_complete => "{lead} clanks off into the night, leaving you the groceries."
    :swapping => "{lead} loses heart, and leaves the sack in the cloakroom."
  }
}
