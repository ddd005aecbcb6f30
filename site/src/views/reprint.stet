// The final comic, with every hidden panel revealed.
import ./marks { TraceNumber }
import ./panel { Frame }
import ./word { Reply }
import ../rules/comic { Panel }
import ../rules/evening { Evening }
import ../rules/house { Room, clock_time }
import ../rules/words { Exchange }
import ../script/replies
import ../script/secrets

pub view Reprint(evening: Evening) {
  for turn in 0..evening.scenes.size {
    <section class="reprint page-{turn + 1}">
      <h3>{clock_time(turn)}<small>"Page {turn + 1}"</small></h3>
      <div class="comic-page">
        for room in Room.all {
          <PrintedPanel evening={evening} panel={comic.reprinted(evening, turn, room)}/>
        }
      </div>
    </section>
  }
}

view PrintedPanel(evening: Evening, panel: Panel) {
  live party = evening.party

  <figure class.deserted={panel.light == :revealed and panel.figures.is_empty()}>
    <Frame panel={panel}>
      if panel.light == :watched { <span class="stamp">"You were here"</span> }
    </Frame>
    <figcaption>
      for step in panel.steps {
        <p
          class="step {step.plot.name}"
          id={if step.trace_number is some(number) { "trace-{number}" }}
        >
          <span class="deed">{secrets.caption(@party, panel.room, step)}</span>
          if step.trace_number is some(number) {
            <TraceNumber number={number}/>
          } else {
            <small>"Trace not found"</small>
          }
        </p>
      }
      for plot in panel.foiled { <p class="foiled">{secrets.interruption(@party, plot)}</p> }
      if not panel.traces.is_empty() {
        <p class="sources">
          "See what left"
          for trace in panel.traces { <a href="#trace-{trace.number}">"trace {trace.number}"</a> }
        </p>
      }
      if panel.light == :watched and evening.exchange_on(panel.turn) is some(exchange) {
        <PrintedWord evening={evening} exchange={exchange}/>
      }
    </figcaption>
  </figure>
}

view PrintedWord(evening: Evening, exchange: Exchange) {
  live trace_number = exchange.word.trace
  live culprit = evening.party.guest(evening.plot_behind(@trace_number).lead)

  <Reply exchange={exchange}>
    "{replies.summary(exchange)} "
    if exchange.confession is none { <b>"It was {@culprit.first_name} who left it."</b>" " }
    <a href="#trace-{@trace_number}">"See the step"</a>
  </Reply>
}
