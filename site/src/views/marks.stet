// The chaperone's red pencil, which rings each trace and gives it its number in the notebook.
import ../rules/plots { Plot }
import ../rules/traces { Trace }

pub view Marks(traces: List<Trace>) {
  for plot in Plot.all if traces.any(trace => trace.plot == plot) {
    <div class="ring {plot.name}">
      <div>
        for trace in traces if trace.plot == plot { <TraceNumber number={trace.number}/> }
      </div>
    </div>
  }
}

// This goes in the corner of the panel where a trace was left.
pub view LeftHere(trace_number: Int) {
  <span class="left-here">
    <TraceNumber number={trace_number}/><span class="sr-only">"was left here"</span>
  </span>
}

pub view TraceNumber(number: Int) {
  <span class="trace-number" role="img" aria-label="Trace {number}">"{number}"</span>
}
