import ./spans { SpanSet }

type Small = Int where 0 <= it <= 3

test "offsets move as they do when the bytes are laid out again" (
  bytes: List<(Bool, Bool)>,
  extra: Small,
) {
  var gaps = List<Size>(), cuts = SpanSet(), new_offsets: List<Int> = [0], size = 0
  for offset, (is_cut, has_gap_after) in bytes {
    if is_cut { cuts.add(Span { start: offset, end: offset + 1 }) } else { size += 1 }
    if has_gap_after {
      gaps.push(offset + 1)
      size += extra
    }

    new_offsets.push(size)
  }

  resize = Resize(extra, gaps, cuts)
  for offset, expected in new_offsets { expect resize.moved(offset) == expected }
}
