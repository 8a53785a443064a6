// The words on a painting's label.
import ./ink/strokes { finish }
import ./rules/game { Stroke }
import ./rules/tempo { Subject, subject_at }

pub fn contents(stroke_count: Size) -> Text {
  painted = List.filled_by(stroke_count, beat => subject_at(beat))
  var parts = Subject.all
    .filter(subject => painted.has(subject))
    .map(subject => painted.count(it => it == subject).with_noun(subject.one, subject.many))
  last = parts.pop() else return "bare paper"
  if parts.is_empty() { last } else { "{parts.join(", ")} and {last}" }
}

pub fn craft(made: [Stroke]) -> Text {
  full = made.count(stroke => finish(stroke.clearance) == :full)
  on_mark = made.count(stroke => stroke.is_on_mark)
  "{made.size.with_noun("stroke", "strokes")}: {full} full, {on_mark} on the mark"
}

expect contents(1) == "1 mountain"
expect contents(9) == "8 mountains and 1 pine"
expect contents(34) == "8 mountains, 13 pines, 11 rooftops and 2 flights of birds"
