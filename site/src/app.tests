// The page as a whole. Each rule's tests are in page_tests/, under its name.
import test_tabs { open_tab }
import ./page_tests/helpers { SilentSpeaker }
import ./sound { Speaker }

with test_tabs, Speaker = SilentSpeaker {}

test "clicking and typing at random breaks nothing" {
  set_time_limit(120s)
  open_tab("/").run_random_steps(60)
}
