import test_tabs
import ./playing { open_game }

with test_tabs

test "the page stands up to being pressed at random" {
  set_time_limit(120s)
  open_game().run_random_steps(80)
}
