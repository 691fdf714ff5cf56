// The working week, which gets harder as it goes.
import ./bread { Percent }
import ./rope { Swell }

// The belt moves by one slice at each `beat`. `lightest` is how light the inspector lets a loaf be.
pub table Day | title: Str  | beat: Duration | swell: Swell | bubbles: Size | lightest: Percent {
  monday      | "Monday"    | 100ms          | 5            | 1             | 80
  tuesday     | "Tuesday"   | 90ms           | 8            | 2             | 82
  wednesday   | "Wednesday" | 85ms           | 8            | 7             | 85
  thursday    | "Thursday"  | 70ms           | 10           | 4             | 88
  friday      | "Friday"    | 65ms           | 10           | 5             | 90
}

pub table news(day: Day) -> Str {
  :monday    => "A slow belt, and a gentle dough."
  :tuesday   => "The mixer has a limp. Expect lumps."
  :wednesday => "The yeast is lively. Look for bubbles."
  :thursday  => "It's market day, and the belt is quick."
  :friday    => "The cat has rubbed off your chalk marks."
}

pub fn Day.has_chalk_marks(self) -> Bool { self is not :friday }

pub fn Day.next(self) -> Day? { Day.all.get(Int(self) + 1) }
