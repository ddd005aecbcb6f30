// The chaperone's notebook has the four duties, the quiet words, and every trace that's been found.
import icons { Icon }
import ./marks { TraceNumber }
import ../art/emblems { Emblem }
import ../game
import ../rules/evening { Evening }
import ../rules/house { clock_time }
import ../rules/party { Party }
import ../rules/plots { Plot }
import ../rules/traces { Trace }
import ../rules/words { Exchange }
import ../script/briefing
import ../script/narration
import ../script/replies

pub view Notebook(evening: Evening) {
  live found = traces.found(evening)

  <aside class="notebook" aria-label="Notebook" tabindex="0">
    <h2>"Before midnight"</h2>
    <ul>
      for plot in Plot.all {
        <Duty
          party={evening.party}
          plot={plot}
          found={@found.count(trace => trace.plot == plot)}
          is_found_out={evening.found_out().has(plot)}
        />
      }
    </ul>
    <h2>"Quiet words " <span class="words-left">"{evening.words_left()} left"</span></h2>
    <ul>
      for exchange in evening.exchanges key exchange.word.turn { <WordHad exchange={exchange}/> }
    </ul>
    <h2>"Traces found"</h2>
    if @found.is_empty() {
      <p class="hint">
        "None yet. Each secret step leaves one behind: teacups, a moved chair, an open drawer, or something odd where a treasure was. Watch that room later to find it."
      </p>
    }
    <ul>
      for trace in @found.reversed() {
        <li>
          // Turning back from a cold trace would date it.
          if trace.left_on is none {
            <Entry evening={evening} trace={trace}/>
          } else {
            <button class="plain follow" on.click={game.follow(trace.number)}>
              <Entry evening={evening} trace={trace}/>
              <Icon name={icons.undo_2}/>
              <span class="sr-only">"Turn back to that page."</span>
            </button>
          }
        </li>
      }
    </ul>
  </aside>
}

view Duty(party: Party, plot: Plot, found: Int, is_found_out: Bool) {
  <li class="duty {plot.name}">
    <Emblem plot={plot}/>
    <h3>{briefing.duty(plot)}</h3>
    <span
      class="pips"
      role="img"
      tabindex="0"
      aria-label="{found} of {plot.goal} steps traced"
      data-tip="You’ve traced {found} of {plot.goal} steps. There may have been more."
    >
      for step in 0..plot.goal { <i class.traced={step < found}></i> }
    </span>
    <p>
      if is_found_out {
        <b class="found-out">"{party.guest(plot.lead).first_name} is found out."</b>" "
      }
      {briefing.habit(party, plot)}
    </p>
  </li>
}

view WordHad(exchange: Exchange) {
  <li class="word-had"><b>"{clock_time(exchange.word.turn)} "</b>{replies.summary(exchange)}</li>
}

pub view Entry(evening: Evening, trace: Trace) {
  <div class="entry">
    <TraceNumber number={trace.number}/>
    <div>
      <p><b>{narration.describe(trace)}</b></p>
      <p class="deduction">
        if trace.left_on is some(turn) {
          "Left {trace.room.place} at {clock_time(turn)}. Present: {narration.names(trace.suspects)}."
        } else {
          "Found {trace.room.place} at {clock_time(trace.found_on)}, too late to date."
        }
      </p>
      if traces.love_note(traces.found(evening)) == trace {
        <p class="love-note">"With it, a love note: “Meet me {evening.party.nook.place}.”"</p>
      }
    </div>
  </div>
}
