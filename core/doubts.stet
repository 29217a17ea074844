// Sweeps just the spans and tiles that a chart leaves in doubt.

import ./charts { Chart, Span }
import ./scouts { Scout }
import ./searches
import ./sweeps { Sweep, Watch }

// The chart has all of the sweep's time, and asks about any gap that isn't surely clear.
pub spec fn is_whole(chart: Chart, scout: Scout, sweep: Sweep) -> Bool {
  identical(chart.grid, scout.grid)
    and chart.ends_at(sweep.end())
    and identical(chart.cutoff, scout.aims.clear_above)
}

pub fn are_cleared(chart: Chart, edit sweep: Sweep, margin: F64) -> Bool {
  claim sweep.splits_left <= old sweep.splits_left

  // Each moment that's in doubt is in a span that was swept, and found clear.
  claim every time: F64 {
    if result and sweep.start() <= time <= sweep.end() and chart.has_doubt_at(time) {
      any is_span_clear(_, span, _, _, _) returned found {
        found and span.start <= time <= span.end
      }
    }
  }

  var watches = List<Watch>()
  spans = chart.spans(sweep.start(), sweep.end(), chart.doubtful())
  for done, span in spans {
    invariant every earlier in spans[..done] {
      earlier.is_wide or is_span_clear(span: earlier) returned true
    }

    if span.is_wide { continue }
    if not is_span_clear(chart, span, edit sweep, margin, edit watches) { return false }
  }

  true
}

fn is_span_clear(
  chart: Chart,
  span: Span,
  edit sweep: Sweep,
  margin: F64,
  edit watches: List<Watch>,
) -> Bool {
  rewind_to(chart, span, edit sweep, edit watches)
  searches.is_clear(edit sweep, margin)
}

// `watches` is scratch space.
pub fn rewind_to(chart: Chart, span: Span, edit sweep: Sweep, edit watches: List<Watch>) {
  // The sweep has all of the span, and each tile that's in doubt at any moment of it.
  claim sweep.runs_between(span.start, span.end)
  claim every doubt in chart.doubts {
    if chart.may_reach(doubt, span.start, span.end, chart.cutoff) { sweep.tiles.has(doubt.tile) }
  }

  chart.watch(span.start, span.end, chart.cutoff, edit watches)
  sweep.rewind_over(span.start, span.end, watches)
}
