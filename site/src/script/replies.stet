// What a guest says to a quiet word. It's all drawn from the exchange, which holds no other secret.
import ../rules/party { Guest }
import ../rules/plots { Plot }
import ../rules/suspicions
import ../rules/words { Exchange }

pub fn reply(exchange: Exchange) -> Text {
  if exchange.confession is some(plot) { confession(plot) } else { protest(exchange.word.guest) }
}

table protest(guest: Guest) -> Str {
  :augusta => "I have not been so insulted since the Jubilee!"
  :bertie  => "I say, steady on! A chap has feelings, what? Somewhere."
  :cosmo   => "Confound your impudence! I’ve had men peel potatoes for less!"
  :dolly   => "Me? Darling, I have never had such a beastly review!"
  :ezra    => "A baseless conjecture! I shall refute it in a very long footnote."
  :farida  => "You’re miles off course! Have that compass of yours looked at."
}

fn confession(plot: Plot) -> Str {
  match plot {
    :bad_match => "Oh, very well, I moved the chair. It was love at first sight of the bank book."
    :snooping => "All right, I opened the drawer. I only wanted one tiny scandal!"
    :swapping => "Yes, I took it. But it was so shiny, and I did leave something in its place!"
    :love_match => panic("teacups are no offense")
  }
}

pub fn summary(exchange: Exchange) -> Text {
  name = exchange.word.guest.first_name
  shown = "You show {name} trace {exchange.word.trace}."
  plot = exchange.confession else return "{shown} {name} is offended."
  "{shown} {name} owns up to being the {suspicions.truth(plot.lead).label.lower_ascii()}."
}

expect Set.of(Guest.all.map(guest => "{protest(guest)}")).size == 6
