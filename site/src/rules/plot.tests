import ../sample/borrowers { sample_library }
import ./line { Line }

test "a scale gives equal room to equal ratios" {
  scale = Scale { low: 10.0, high: 1000.0, start: 200.0, end: 0.0 }
  expect [10.0, 100.0, 1000.0].map(count => scale.at(count).round()) == [200.0, 100.0, 0.0]
}

test "every dot in the sample is in the frame, and above the upper line just if it beats popularity" {
  set_time_limit(120s)
  library = sample_library()
  for favorite in library.books {
    for dot in dots_for(favorite, library, Slip.choose([], Line {})) {
      expect across.start < dot.at.x < across.end and up.end < dot.at.y < up.start
      (left, right) = line_of_lift(dot.connection, 1.5)
      line_y = left.y + (right.y - left.y) * (dot.at.x - left.x) / (right.x - left.x)
      expect (dot.at.y < line_y + 0.000001) == dot.beats_popularity
    }
  }
}
