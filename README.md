# Wherever You Aren’t Looking

Chaperone a house party in a living comic. Six rooms are six panels, and on each of twelve turns you watch one. The guests there freeze into small talk. In the five gray panels they court, snoop and swap the heirlooms for groceries. At midnight the comic is reprinted with every panel revealed.

    stet run --watch    # serves it at http://127.0.0.1:8080, and needs Node 22.15 or later
    stet test
    stet prove
    stet release        # writes site/dist, to be served at the top of a site

It's HTML and SVG, written in Stet. Stet's pages are experimental, and this one has only been tried in Chromium.

## Playing
Click a panel to watch it, and then turn the page. The keys 1 to 6 and N do the same. You're told who has a fortune, and have to work out the rest from where people go and what they leave behind. Each plot that ends your way earns a star.

| Plot | Takes a step when unwatched, if | Leaves | You want |
|-|-|-|-|
| The good match | the two sweethearts are alone together | teacups | all 6 steps |
| The bad match | the fortune hunter is with the heir | a moved chair | fewer than 5 |
| The snoop | alone in a room that's not yet searched | an open drawer | fewer than 4 |
| The magpie | in company, in a room that still has its treasure | a decoy | fewer than 4 |

- A trace that's found within two turns tells you when it was left and who was there. The first trace of the sweethearts or the snoop also names the sweethearts' nook.
- To block a plot, watch it. To shelter the good match, watch the nook and then look away.
- The tabs turn back to earlier pages. Your suspicions are marked at the end, and earn no stars.
- There are 500 parties, and `/?party=73` opens one. The same choices always give the same evening. One evening is saved in the browser, and all its tabs share it.

## Where guests go
Before each look, every guest scores the six rooms and goes to the best. A tie goes to the first in reading order. The heir chooses first, and nobody knows where you're about to look. A score is the sum of three things.

**An aim is worth 6.** Everyone who has just taken part in a step lies low for the next turn, and for the rest of the evening once their plot has all its steps.

| Guest | Aims for | Or, when lying low |
|-|-|-|
| A sweetheart | the nook | nowhere |
| The fortune hunter | the room that the heir has just chosen | nowhere |
| The heir | nowhere | nowhere |
| The snoop | any room that's not yet searched | the nook |
| The magpie | any room that still has its treasure | the nook |

**Your looks are counted in eyes,** as on the panels. A room has 3 if you last watched it one turn ago, 2 if two turns ago, and 1 if three. Looks at the same room don't add up. Each eye is worth −4, except to a sweetheart, for whom it's worth +2 at the nook and nothing elsewhere.

**A whim is worth 0 to 5.** There's one for each guest, room and turn, and they follow from the party's number.

So an aim beats any whim, and three eyes beat the two together. For example, at party 1, watch the first three rooms in order. Cosmo, the snoop, searches the gallery during your third look. At 9:00 he's lying low, and goes to the nook, which is the library:

| | Library | Drawing Room | Music Room | Conservatory | Gallery | Terrace |
|-|-|-|-|-|-|-|
| Aim | 6 | | | | | |
| Eyes | −4 | −8 | −12 | | | |
| Whim | 1 | 0 | 3 | 2 | 0 | 0 |
| Score | **3** | −8 | −9 | 2 | 0 | 0 |

## The rules, and what's proved
**No secret step happens in the watched room.** It's proved that no recorded event is in the room that was watched on its turn, and that everyone who takes part in an event is in its room. It's also proved that in any other room, a plot takes one step just when the table of plots says so.

**Guests choose where to go from their aims and the rooms you have lately favored.** It's proved that each goes to the very room that the scores above pick, whatever the whims are. It's also proved that only a sweetheart enters the room that you've just watched, and that both do if it's their nook. Which whims, roles and nook a party's number gives is only tested.

**Every trace you find corresponds to one recorded event in the final comic.** It's proved that each trace comes from an earlier event in the room where it's found, that no event leaves two, and that watching a room finds all that are there. It's proved that a panel of the final comic lists just the events of its own turn and room, once each, and that a trace's number is on its event and no other.

Those proofs are about the data that the page is drawn from. These are only tested:
- The words, drawings, counts and links on the page.
- The score, the keys, saving, invitations, and fitting a phone.
- That all 500 parties can be won with four stars by someone who knows the secrets, and that watching at random or just following the heir seldom does that.

The layout on paper is neither proved nor tested.

## The code
| In site/src | |
|-|-|
| rules/ | The game, with no vars or views. Begin at evening.stet. tour.tests sets out the evening that most tests use. |
| script/ | What the guests and the narrator say |
| art/ | The SVG drawings |
| views/ | The panels, the notebook and the ending |
| game.stet | The state. Only the player's choices are saved, so a change to the rules changes saved evenings too. |

The page uses Stet's look, icons, dialog, tabs, toasts, tooltips and shortcuts. It leaves out extra/data_table, since it has no table, and the shortcuts' `Listener`, which ignores plain keys while a `<select>` has the focus.
