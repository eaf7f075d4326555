// A stretch of some list.

pub data Span { start: Size, end: Size }

pub inline fn Span.size(self) -> Size { @end - @start }

// Returns nothing if the list is too short for it.
pub spec fn Span.of<T: Exact>(self, items: [T]) -> [T] {
  if @start <= @end <= items.size { items[@start..@end] } else { [] }
}
