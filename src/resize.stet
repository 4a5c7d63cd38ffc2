// How one record changes, and where its bytes end up.
import ./spans { Span, SpanSet }

// `extra` new bytes go in at each of `gaps`, and belong to whatever ends there. The bytes of `cuts`
// are taken out. Both have old offsets.
pub type Resize {
  pub readonly extra: Size,
  pub readonly gaps: List<Size>,
  pub readonly cuts: SpanSet,
  cut_totals: List<Size>,  // Item i is the size of the first i cuts.
}
  claim are_gaps(@gaps) and are_totals(@cut_totals, @cuts.runs)

// Each follows a byte, and they're in ascending order.
spec fn are_gaps(gaps: [Size]) -> Bool {
  every i, gap in gaps {
    gap > 0 and every j in 0..i { gaps[j] < gap }
  }
}

spec fn are_totals(totals: [Size], cuts: [Span]) -> Bool {
  totals.size == cuts.size + 1
    and totals[0] == 0
    and every i, cut in cuts { totals[i + 1] == totals[i] + cut.end - cut.start }
}

// How many bytes take the place of one old byte.
pub spec fn Resize.byte_width(self, offset: Int) -> Int {
  (if @cuts.has(offset) { 0 } else { 1 }) + if @has_gap(offset + 1) { @extra } else { 0 }
}

pub spec fn Resize.has_gap(self, offset: Int) -> Bool {
  any gap in @gaps { gap == offset }
}

// The new width of the old bytes from `start` up to `end`, added up a byte at a time.
pub spec fn Resize.width(self, start: Int, end: Int) -> Int {
  decreases end - start

  if end <= start { 0 } else { @width(start, end - 1) + @byte_width(end - 1) }
}

pub fn Resize.new(extra: Size, take gaps: List<Size>, take cuts: SpanSet) -> Resize {
  proved require are_gaps(gaps)
  claim result.extra == extra and result.gaps == gaps and result.cuts == cuts

  var cut_totals: List<Size> = [0]
  for i, cut in cuts.runs { cut_totals.push(cut_totals[i] + cut.size()) }

  Resize { extra, gaps, cuts, cut_totals }
}

pub fn Resize.is_unchanged(self) -> Bool { @gaps.is_empty() and @cuts.runs.is_empty() }

// Returns the runs of these bytes that are taken out, in order.
pub fn Resize.cuts_in(self, span: Span) -> List<Span> {
  claim every offset: Int {
    (any cut in result { cut.has(offset) }) == (@cuts.has(offset) and span.has(offset))
  }

  @cuts.runs_in(span)
}

// Returns the new offset of something that starts or ends at this old one.
pub fn Resize.moved(self, offset: Size) -> Size {
  claim result == @width(0, offset)

  gaps = @gaps.partition_point(gap => gap <= offset)
  cuts = @cuts.runs.partition_point(cut => cut.end <= offset)
  proof counts_give_width(self, offset, gaps, cuts)

  // An offset inside a cut goes where the cut's start does.
  kept = if @cuts.runs.get(cuts) is some(cut) { min(offset, cut.start) } else { offset }
  kept + @extra * gaps - @cut_totals[cuts]
}

pub fn Resize.new_size(self, span: Span) -> Size {
  claim result == @width(span.start, span.end)

  @moved(span.end) - @moved(span.start)
}

// `gaps` and `cuts` count those that are at or before the offset.
proof fn counts_give_width(resize: Resize, offset: Size, gaps: Size, cuts: Size) {
  require gaps <= resize.gaps.size, every i, gap in resize.gaps { (i < gaps) == (gap <= offset) }
  require cuts <= resize.cuts.runs.size
  require every i, cut in resize.cuts.runs { (i < cuts) == (cut.end <= offset) }
  decreases offset
  claim resize.width(0, offset) + resize.cut_totals[cuts] - resize.extra * gaps
    == if resize.cuts.runs.get(cuts) is some(cut) { min(offset, cut.start) } else { offset }

  if offset > 0 {
    is_at_gap = gaps > 0 and resize.gaps[gaps - 1] == offset
    ends_cut = cuts > 0 and resize.cuts.runs[cuts - 1].end == offset
    counts_give_width(resize, offset - 1, gaps - Int(is_at_gap), cuts - Int(ends_cut))
  }
}
