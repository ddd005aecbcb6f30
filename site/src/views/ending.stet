// The verdict on the evening, followed by the final comic.
import icons { Icon }
import ./lineup { Badge }
import ./reprint { Reprint }
import ../art/heads { Mood, Portrait }
import ../game
import ../invitations
import ../rules/evening { Evening }
import ../rules/party { Guest, Role }
import ../rules/plots { Plot }
import ../rules/suspicions
import ../rules/verdict
import ../script/briefing
import ../script/epilogue

pub view Ending(evening: Evening) {
  live stars = verdict.stars(evening.steps)

  <section class="verdict" tabindex="-1" autofocus aria-label="The verdict">
    <div class="stars" role="img" aria-label="{@stars} of 4 stars">
      for star in 0..4 {
        <span class.earned={star < @stars}><Icon name={icons.star}/></span>
      }
    </div>
    <h2>{epilogue.headline(@stars)}</h2>
    <p class="tally">
      "You saw through {game.right_guesses} of 5 guests, and traced {evening.discoveries.size} of {evening.steps.size.with_noun("secret step", "secret steps")}."
    </p>
    <div class="outcomes">
      for plot in Plot.all { <Outcome evening={evening} plot={plot}/> }
    </div>
    <div class="actions">
      <button class="primary" on.click={invitations.go_to_another()}>
        "Chaperone another party"
      </button>
      <button on.click={invitations.try_again()}>"Try this one again"</button>
      <button on.click={invitations.copy_invitation()}>"Invite a friend"</button>
      <button on.click={Window.print()}>"Print the comic"</button>
    </div>
  </section>
  <hgroup>
    <h2>"What Really Happened"</h2>
    <p>
      "Here is every panel of the evening. A red number on a caption marks the step that left one of your traces."
    </p>
  </hgroup>
  <Reprint evening={evening}/>
}

view Outcome(evening: Evening, plot: Plot) {
  live went_well = verdict.went_well(evening.steps, plot)
  live is_complete = plots.is_complete(evening.steps, plot)
  live is_found_out = evening.found_out().has(plot)

  <article class="outcome" class.won={@went_well}>
    <h3>
      {briefing.duty(plot)}
      <span class="grade">
        if @went_well { "Done" } else { "Failed" }
      </span>
    </h3>
    <div class="culprits">
      for role in Role.all if plots.plot_of(role) == plot {
        <Unmasked
          guest={evening.party.guest(role)}
          role={role}
          mood={
            if @is_found_out and role == plot.lead {
              :sheepish
            } else {
              parting_mood(role, @is_complete)
            }
          }
        />
      }
    </div>
    <p class="story">
      if @is_found_out {
        {epilogue.outcome_of_word(evening.party, plot, @is_complete)}
      } else {
        {epilogue.outcome(evening.party, plot, @is_complete)}
      }
    </p>
    <p class="steps">"{plots.progress(evening.steps, plot)} of {plot.goal} steps taken"</p>
  </article>
}

table parting_mood(role: Role, is_complete: Bool) -> Mood {
  :admirer or :beloved or :heir | true  => :blissful
  :heir                         | false => :pleasant
  _                             | true  => :sly
  _                             | false => :glum
}

view Unmasked(guest: Guest, role: Role, mood: Mood) {
  live truth = suspicions.truth(role)
  live guess = game.suspicion(guest)

  <div>
    <Portrait guest={guest} mood={mood}/>
    <b><Badge suspicion={@truth}/>{guest.first_name}</b>
    if role != :heir {
      <small class="guess">
        if @guess == @truth {
          "You knew it!"
        } else if @guess == :undecided {
          "You didn’t guess"
        } else {
          "You said {@guess.label.lower_ascii()}"
        }
      </small>
    }
  </div>
}
