// What was really said and done in the hidden panels.
import ../rules/comic { PrintedStep }
import ../rules/house { Room }
import ../rules/party { Party, Role }
import ../rules/plots { Plot }

// One step of a courtship. Its lead speaks first.
data Beat { deed: Text, line: Text, answer: Text }

fn beat(deed: Str, line: Str, answer: Str) -> Beat { Beat { deed, line, answer } }

const love_story: List<Beat> = [
  beat("reach for the same sugar lump", "Oh! After you.", "No, no. After you."),
  beat("discover that they hate the same opera", "Even the overture?", "Especially the overture!"),
  beat("read each other’s tea leaves", "I see a charming stranger.", "Not such a stranger."),
  beat("put down their cups and waltz", "There isn’t any music.", "Isn’t there?"),
  beat("confess everything over a fresh pot", "I don’t even like tea.", "Nor do I! Pour another."),
  beat("get engaged, and toast it in Darjeeling", "I wonder if you’d…", "Yes. Yes! Obviously!"),
]

const fortune_hunt: List<Beat> = [
  beat("pulls up a chair and flatters", "What lovely acres. Eyes! Lovely eyes.", "How kind!"),
  beat("recites a borrowed sonnet to", "Shall I compare thee to a bond?", "You wrote that for me?"),
  beat("tells a tragic tale to", "Money means nothing to me.", "You poor, noble thing."),
  beat(
    "discreetly measures the finger of",
    "Is the castle freehold?",
    "You take such an interest!",
  ),
  beat("proposes, and is accepted by", "Be mine! And sign here.", "Oh! Where’s a pen?"),
]

const scoops: List<Text> = [
  "Unpaid bills! How delicious.",
  "A diary! It practically fell open.",
  "So that’s who the butler really is.",
  "That’s my front page. Fetch me a telephone!",
]

const excuses: List<Text> = [
  "Fair exchange is no robbery.",
  "Nobody will know the difference.",
  "If anything, it’s an improvement.",
  "And that’s the sack full. Taxi!",
]

expect [love_story.size, fortune_hunt.size, scoops.size, excuses.size]
  == Plot.all.map(plot => plot.goal)

pub fn caption(party: Party, room: Room, step: PrintedStep) -> Text {
  lead = party.guest(step.plot.lead).first_name
  match step.plot {
    :love_match =>
      "{lead} and {party.guest(:beloved).first_name} {love_story[step.place_in_plot].deed}."
    :bad_match => "{lead} {fortune_hunt[step.place_in_plot].deed} {party.guest(:heir).first_name}."
    :snooping => "{lead} goes through the drawers."
    :swapping => "{lead} swaps {room.treasure} for {room.decoy}."
  }
}

pub fn speeches(step: PrintedStep) -> List<(Role, Text)> {
  place = step.place_in_plot
  match step.plot {
    :love_match => [(:admirer, love_story[place].line), (:beloved, love_story[place].answer)]
    :bad_match => [(:hunter, fortune_hunt[place].line), (:heir, fortune_hunt[place].answer)]
    :snooping => [(:snoop, scoops[place])]
    :swapping => [(:magpie, excuses[place])]
  }
}

// What a guest mutters in a hidden panel where nothing comes of it.
pub fn aside(role: Role, cue: Size) -> Text {
  choices: List<Text> = match role {
    :admirer | :beloved => ["Be still, my heart.", "Am I blushing? I’m blushing.", "Sigh…"]
    :hunter => [
      "Ten thousand a year. Ten thousand!",
      "My tailor won’t wait forever.",
      "Must practice looking sincere.",
    ]
    :heir => [
      "Everyone’s so nice to me lately.",
      "I wonder where I left my yacht.",
      "What a restful party.",
    ]
    :snoop => [
      "Somebody here is hiding something.",
      "So many drawers, so little time.",
      "My nose is twitching.",
    ]
    :magpie => [
      "I do hope I don’t clank.",
      "Such a lot of shiny things.",
      "These groceries are getting heavy.",
    ]
  }

  choices[(cue + Int(role)) % choices.size]
}

// What a schemer mutters instead, once they've been found out.
pub fn regret(role: Role, cue: Size) -> Text {
  own = match role {
    :hunter => "I shall never move a chair again."
    :snoop => "Not even one little drawer. No."
    else => "Hands in pockets. My own pockets."
  }

  choices: List<Text> = [own, "Oh dear. Does everyone know?", "I’m being ever so good now."]
  choices[cue % choices.size]
}

pub fn interruption(party: Party, plot: Plot) -> Text {
  lead = party.guest(plot.lead).first_name
  match plot {
    :love_match =>
      "Oh dear. You spoiled a moment for {lead} and {party.guest(:beloved).first_name}."
    :bad_match => "You stopped {lead} from wooing {party.guest(:heir).first_name}."
    :snooping => "You kept {lead} out of the drawers."
    :swapping => "You stopped {lead} from making a swap."
  }
}
