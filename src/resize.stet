// How one record changes, and where its bytes end up.
import ./spans { Span }

// `extra` new bytes go in at each of `gaps`, and belong to whatever ends there. The bytes of `cuts`
// are taken out. Both have old offsets, in ascending order.
pub type Resize {
  pub readonly extra: Size,
  pub readonly gaps: List<Size>,
  pub readonly cuts: List<Span>,
  cut_totals: List<Size>,  // Item i is the size of the first i cuts.
}

pub fn Resize.new(extra: Size, take gaps: List<Size>, take cuts: List<Span>) -> Resize {
  var cut_totals: List<Size> = [0]
  for i, cut in cuts { cut_totals.push(cut_totals[i] + cut.size()) }
  Resize { extra, gaps, cuts, cut_totals }
}

pub fn Resize.is_unchanged(self) -> Bool { @gaps.is_empty() and @cuts.is_empty() }

// Returns the new offset of something that starts or ends at this old one.
pub fn Resize.moved(self, offset: Size) -> Size {
  offset + @extra * @gaps.partition_point(gap => gap <= offset) - @cut_below(offset)
}

pub fn Resize.new_size(self, span: Span) -> Size { @moved(span.end) - @moved(span.start) }

fn Resize.cut_below(self, offset: Size) -> Size {
  passed = @cuts.partition_point(cut => cut.end <= offset)
  if @cuts.get(passed) is some(cut) and cut.start < offset {
    return @cut_totals[passed] + (offset - cut.start)
  }

  @cut_totals[passed]
}
