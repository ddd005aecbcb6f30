import test_tabs { BrowserTab, css }
import ../player { after_looks, at_midnight }
import ../rules/tour { word }

with test_tabs

test "nothing is revealed until the player is ready" {
  tab = after_looks("123456123456")
  tab.click("Let midnight strike")
  tab.click("Let me think")
  expect tab.count(css(".reprint, dialog")) == 0
  tab.click("Let midnight strike")
  tab.click("Reveal everything")
  expect tab.count(css(".reprint")) == 12
  expect tab.count(css("[data-light=revealed]")) == 60 and tab.count(css(".stamp")) == 12
}

test "every secret step is printed, in order" {
  expect at_midnight().texts(css(".deed")) == [
    "Bertie pulls up a chair and flatters Farida.",
    "Augusta and Dolly reach for the same sugar lump.",
    "Augusta and Dolly discover that they hate the same opera.",
    "Cosmo goes through the drawers.",
    "Bertie recites a borrowed sonnet to Farida.",
    "Ezra swaps the antique globe for a cabbage.",
    "Cosmo goes through the drawers.",
    "Augusta and Dolly read each other’s tea leaves.",
    "Augusta and Dolly put down their cups and waltz.",
    "Cosmo goes through the drawers.",
    "Bertie tells a tragic tale to Farida.",
    "Augusta and Dolly confess everything over a fresh pot.",
    "Ezra swaps the gold clock for a wedge of cheese.",
  ]
}

test "each of the nine traces is on one step, and links to it from where it was found" {
  tab = at_midnight()
  expect tab.texts(css(".step .trace-number")) == ["1", "4", "5", "2", "3", "6", "7", "8", "9"]
  expect tab.count(css(".step small")) == 4
  expect tab.texts(css(".page-7 .sources a")) == ["trace 4", "trace 5", "trace 6"]
  expect tab.attribute("trace 6", "href") == "#trace-6"
  expect tab.texts(css(".page-5 #trace-6 .deed")) == ["Ezra swaps the antique globe for a cabbage."]
}

test "the revealed panels draw what happened in them" {
  tab = at_midnight()
  expect tab.count(css(".page-9 .library .heart")) == 2
  expect tab.count(css(".page-9 .library .teacups")) == 2
  expect tab.count(css(".page-9 .conservatory .lens")) == 1
  expect tab.count(css(".page-9 .conservatory .token.snoop")) == 1
  expect tab.count(css(".page-8 .conservatory .open-drawer")) == 0
  expect tab.count(css(".page-9 .conservatory .open-drawer")) == 1
  expect tab.count(css(".page-9 .gallery .rose")) == 1
  expect tab.texts(css(".page-9 .gallery .balloon"))
    == ["Bertie: Money means nothing to me.", "Farida: You poor, noble thing."]
  expect tab.texts(css(".page-3 .foiled"))
    == ["You stopped Bertie from wooing Farida.", "You stopped Ezra from making a swap."]
}

fn count_by_page(tab: BrowserTab, thing: Str) -> List<Int> {
  List.filled_by(12, turn => tab.count(css(".page-{turn + 1} {thing}")))
}

fn pages_with(tab: BrowserTab, thing: Str) -> List<Int> {
  List.filled_by(12, turn => turn + 1).filter(page => tab.count(css(".page-{page} {thing}")) > 0)
}

test "teacups and moved chairs stay where they were left until they're found" {
  set_time_limit(120s)
  tab = at_midnight()
  expect count_by_page(tab, ".library .teacups") == [0, 1, 2, 2, 2, 2, 2, 1, 2, 2, 2, 3]
  expect pages_with(tab, ".library .steam") == [2, 3, 4, 5, 8, 9, 10, 11, 12]
  expect tab.count(css(".teacups:last-child .steam")) == 18 and tab.count(css(".steam")) == 18
  expect tab.count(css(".frame:not(.library) .teacups")) == 0
  expect pages_with(tab, ".drawing_room .moved-chair") == [1, 2]
  expect pages_with(tab, ".terrace .moved-chair") == [4, 5, 6]
  expect pages_with(tab, ".gallery .moved-chair") == [9, 10, 11]
  expect tab.count(css(".moved-chair")) == 8
}

test "traces that are never found stay to the end, and six pairs of cups fit their panel" {
  set_time_limit(120s)
  tab = at_midnight("645314432133", party: 51)
  expect count_by_page(tab, ".terrace .teacups") == [0, 1, 2, 3, 3, 3, 4, 4, 5, 5, 6, 6]
  expect pages_with(tab, ".terrace .moved-chair") == [5, 6, 7, 8, 9, 10, 11, 12]
  expect pages_with(tab, ".drawing_room .moved-chair") == [3, 4, 5, 6, 7, 8, 9]
  expect pages_with(tab, ".conservatory .moved-chair") == [1, 2]

  panel = tab.bounding_box(css(".page-12 .terrace"))
  for pair in tab.bounding_boxes(css(".page-12 .terrace .teacups")) {
    expect pair.x >= panel.x and pair.x + pair.width <= panel.x + panel.width
    expect pair.y >= panel.y and pair.y + pair.height <= panel.y + panel.height
  }

  // The sixth pair is left under a balloon, which may only touch the tip of its steam.
  balloon = tab.bounding_box(css(".page-11 .terrace .leftward"))
  wisps = tab.bounding_boxes(css(".page-11 .terrace .steam"))
  expect wisps.count(wisp => wisp.y + wisp.height / 4.0 >= balloon.y + balloon.height) == 2
}

test "the heir's answer fits its panel when all six guests are in the room" {
  set_time_limit(120s)
  tab = at_midnight("424122542326", party: 56)
  expect tab.count(css(".page-7 .conservatory .name-tag")) == 6
  panel = tab.bounding_box(css(".page-7 .conservatory"))
  answer = css(".page-7 .conservatory .rightward")
  expect tab.bounding_box(answer).y >= panel.y and not tab.overflows_horizontally(answer)
  question = tab.bounding_box(css(".page-7 .conservatory .leftward"))
  expect not question.overlaps(tab.bounding_box(answer))
}

test "Bertie's balloon leaves the library's name clear" {
  set_time_limit(120s)
  tab = at_midnight()
  line = css(".page-7 .library .leftward")
  expect tab.texts(line) == ["Bertie: I’m thinking of getting a second hat."]
  for width in [360, 660, 1280] {
    tab.resize(width, 900)
    name = tab.bounding_box(css(".page-7 .library .room-name"))
    expect not tab.bounding_box(line).overlaps(name) and not tab.overflows_horizontally(line)
  }
}

test "an offense is printed under its watched panel, names the culprit and links to the step" {
  set_time_limit(120s)
  tab = at_midnight("123336123456", words: [word(3, :ezra, 1), word(4, :augusta, 1)])
  expect pages_with(tab, "figure:has([data-light=watched]) .reply") == [3, 4]
  expect tab.texts(css(".reply")) == [
    "Ezra: A baseless conjecture! I shall refute it in a very long footnote. You show Ezra trace 1. Ezra is offended. It was Bertie who left it. See the step",
    "Augusta: I have not been so insulted since the Jubilee! You show Augusta trace 1. Augusta is offended. It was Bertie who left it. See the step",
  ]

  tab.click(css(".page-{each(3, 4)} .reply a"))
  expect tab.texts(css(".page-1 figure:has(.drawing_room) :target .deed"))
    == ["Bertie pulls up a chair and flatters Farida."]
  expect tab.count(css(".frame .sweat")) == 0
}

test "after his confession, Bertie is sheepish unless he's watched, and no look stops him" {
  set_time_limit(120s)
  tab = at_midnight("123456123456", words: [word(2, :bertie, 1)])
  expect tab.texts(css(".page-2 .upshot"))
    == ["You show Bertie trace 1. Bertie owns up to being the fortune hunter. See the step"]
  expect tab.texts(css(".page-4 .gallery .name-tag")) == ["Bertie", "Ezra"]
  expect tab.texts(css(".page-4 figure:has(.gallery) .deed"))
    == ["Ezra swaps the Ming vase for a rubber boot."]
  expect tab.texts(css(".page-4 .terrace .name-tag")) == ["Farida"]

  // With no word, this page says that he was stopped too.
  expect tab.texts(css(".page-3 .foiled")) == ["You stopped Ezra from making a swap."]
  expect not tab.texts(css(".foiled")).any(caption => caption.contains("Bertie"))

  unwatched = pages_with(tab, "[data-light=revealed] .token.hunter").filter(page => page > 2)
  expect unwatched.has(4) and not unwatched.has(3) and pages_with(tab, ".frame .sweat") == unwatched
  said = tab.texts(css("[data-light=revealed]:has(.sweat) .balloon"))
    .filter_map(line => line.strip_prefix("Bertie: ").map(it => "{it}"))
  expect not said.is_empty()
    and said.all(line => [0, 1, 2].any(cue => secrets.regret(:hunter, cue) == line))
}

test "sweethearts who aren't alone wish that they were" {
  tab = at_midnight()
  expect tab.texts(css(".page-6 .library .balloon")) == ["Augusta: If only we were alone…"]
  expect tab.texts(css(".page-11 .library .balloon")) == ["Dolly: If only we were alone…"]
}

test "a caption tells of each look that stopped someone, even the sweethearts" {
  tab = at_midnight("455152116624")
  expect pages_with(tab, ".foiled") == [2, 8]
  expect tab.texts(css(".foiled")) == [
    "You kept Cosmo out of the drawers.",
    "Oh dear. You spoiled a moment for Augusta and Dolly.",
  ]
}
