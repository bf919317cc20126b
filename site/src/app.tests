// The whole page at once. The tests of each subject are in page_tests/.
import test_tabs
import ./page_tests/playing { open_game }

with test_tabs

test "no run of random steps breaks the page" {
  set_time_limit(120s)
  open_game().run_random_steps(40)
}
