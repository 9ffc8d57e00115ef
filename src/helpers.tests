// What the tests share. They give times as seconds after midnight on 1970-01-01.
import ./spans { Span }

pub fn at(second: Int) -> Moment { Moment.from_seconds(second) }

pub fn span(start: Int, end: Int) -> Span { Span { start: at(start), end: at(end) } }

// Generated times are close together, so that they often tie, touch and overlap.
pub type Second = Int where 0 <= it <= 60
pub type Length = Int where 1 <= it <= 30
pub data SmallSpan { start: Second, length: Length }

pub fn SmallSpan.span(self) -> Span { span(@start, @start + @length) }
