// How it all turned out.
import ../rules/party { Party }
import ../rules/plots { Plot }
import ../rules/verdict { Stars }

pub table headline(stars: Stars) -> Str {
  0 => "The Scandal of the Season"
  1 => "You Meant Well"
  2 => "People Will Talk"
  3 => "Very Nearly Respectable"
  4 => "The Perfect Chaperone"
}

pub fn outcome(party: Party, plot: Plot, is_complete: Bool) -> Text {
  lead = party.guest(plot.lead).first_name
  beloved = party.guest(:beloved).first_name
  heir = party.guest(:heir).first_name
  match plot {
    :love_match if is_complete => "{lead} and {beloved} are engaged! You saw nothing, beautifully."
    :love_match => "{lead} and {beloved} leave in separate cars, with everything still to say."
    :bad_match if is_complete => "{heir} is to marry {lead}, who is already pricing the furniture."
    :bad_match => "{heir}’s fortune is safe. {lead} has to borrow the train fare home."
    :snooping if is_complete => "{lead} has sold the family’s secrets to the morning papers."
    :snooping => "{lead} goes home with half a story and a splinter."
    :swapping if is_complete => "{lead} clanks off into the night, leaving you the groceries."
    :swapping => "{lead} loses heart, and leaves the sack in the cloakroom."
  }
}

// A plot that's found out takes no more steps, so the word was too late just if it has them all.
pub fn outcome_of_word(party: Party, plot: Plot, is_complete: Bool) -> Text {
  lead = party.guest(plot.lead).first_name
  heir = party.guest(:heir).first_name
  story = match plot {
    :bad_match if is_complete => "{lead} is very sorry, and is marrying {heir} in June."
    :bad_match => "{lead} puts the chair back, and is thinking of getting a job."
    :snooping if is_complete => "{lead} is very sorry, as you can read in the morning papers."
    :snooping => "{lead} tears up the story, and offers to tidy the drawers."
    :swapping if is_complete => "{lead} is very sorry, but the sack has already gone by taxi."
    :swapping => "{lead} turns out the sack, and asks to have the groceries back."
    :love_match => panic("teacups are no offense")
  }

  "Your word came {if is_complete { "too late" } else { "in time" }}. {story}"
}
