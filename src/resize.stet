// How one record changes, and where its bytes end up.
import ./spans { Span }

// `extra` new bytes go in at each of `gaps`, which are old offsets in ascending order. The new
// bytes belong to whatever ends there.
pub data Resize { extra: Size, gaps: List<Size> }

pub fn Resize.is_unchanged(self) -> Bool { @gaps.is_empty() }

// Returns the new offset of something that starts or ends at this old one.
pub fn Resize.moved(self, offset: Size) -> Size {
  offset + @extra * @gaps.partition_point(gap => gap <= offset)
}

pub fn Resize.new_size(self, span: Span) -> Size { @moved(span.end) - @moved(span.start) }
