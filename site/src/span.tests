import ./aim { Aim }
import ./checks { expect_line_lies_where_cord_did }
import ./limb { Turn }
import ./trail { trail }

test "a weight that bounces back over a limb raises a bridge that hangs from its left" {
  attempt = trail[8].attempt(Aim { weight: :pebble, angle: 74, power: 100 })
  span = Span(attempt.bridge else panic("the throw raised no bridge"))

  // The line rises at 73.3 degrees toward (6.5, 15), and 1.6 less to pass on the limb's right.
  // Turning left from there until it points straight down takes 270 - 71.7 degrees.
  expect attempt.bends.map(bend => (bend.limb.center, bend.turn, Int(bend.degrees)))
    == [(at(6.5, 15.0), Turn.counterclockwise, 198)]
  expect span.line[span.line.size - 1].x.is_near(6.13, 1e-9) and span.bridge.verdict == :refused(0)
  expect_line_lies_where_cord_did(span, attempt)
}
