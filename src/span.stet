// A stretch of some list.

pub data Span { start: Size, end: Size }

pub inline fn Span.size(self) -> Size { @end - @start }
