import taut { Board }
import ./helpers { points }

test "tightening doesn't lengthen a path that's already straight" {
  path = points([(0, 0), (1, 1), (4, 4)])
  expect Board([]).tighten(path).length() <= taut.length(path)
}
