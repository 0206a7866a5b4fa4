// A track's verdicts, as spans of frames.
import json { Json }
import ./verdict { Verdict }

// The frames from `start` up to `end`, which isn't included.
pub data Span is Json { start: Size, end: Size, verdict: Verdict }

// A flickering tracker can make millions of spans, so they're found a page at a time.
pub data Page { spans: List<Span>, end: Size }

// Returns the spans that begin at frame `start`, up to `max_spans` of them.
pub fn page(verdicts: [Verdict], start: Size, max_spans: Size) -> Page {
  require start <= verdicts.size
  claim every span in result.spans { is_right(verdicts, span) }
  claim covers(result.spans, start, result.end)
  claim result.spans.size == max_spans or result.end == verdicts.size

  var spans = List<Span>(), end = start
  while end < verdicts.size and spans.size < max_spans {
    span = span_at(verdicts, end)
    spans.push(span)
    end = span.end
  }

  Page { spans, end }
}

fn span_at(verdicts: [Verdict], start: Size) -> Span {
  require start < verdicts.size
  claim result.start == start and is_right(verdicts, result)

  var end = start + 1
  while end < verdicts.size and verdicts[end] == verdicts[start] { end += 1 }
  Span { start, end, verdict: verdicts[start] }
}

// All of the span's frames have its verdict, and the next frame doesn't.
spec fn is_right(verdicts: [Verdict], span: Span) -> Bool {
  span.start < span.end <= verdicts.size
    and (every at in span.start..span.end { verdicts[at] == span.verdict })
    and (span.end == verdicts.size or verdicts[span.end] != span.verdict)
}

// The spans lead from `start` to `end`, with no gap or overlap.
spec fn covers(spans: [Span], start: Int, end: Int) -> Bool {
  if spans.size == 0 { return start == end }
  spans[0].start == start
    and spans[spans.size - 1].end == end
    and every at in 1..spans.size { spans[at].start == spans[at - 1].end }
}
