// The other page tests are in page_tests/, where each subject has a file.
import test_tabs { open_tab }

with test_tabs

test "nothing that a person does at random breaks the page" {
  set_time_limit(120s)
  open_tab("/").run_random_steps(60)
}
