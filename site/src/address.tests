import test_tabs { open_blank_tab }
import ./helpers/player { caption, leave_a_resting_sweep, open_exactly, score }

with test_tabs

test "the page chooses a picture unless the address names one, and a reload keeps it" {
  tab = open_blank_tab()
  tab.visit(each("/", "/?picture=0", "/?picture=sand", "/?picture=100000"))
  number = (tab.address().strip_prefix("/?picture=") else "").to_int() else 0
  expect 1 <= number <= 9999 and caption(tab).starts_with("Picture {number},")
  tab.reload()
  expect caption(tab).starts_with("Picture {number},")
}

test "an address with zeros before the number, or with no number, resumes the sweep" {
  set_time_limit(5m)
  leave_a_resting_sweep()
  for address in ["/?picture=007", "/?picture=sand"] {
    tab = open_exactly(address)
    expect score(tab) == [79674, 1] and tab.address() == "/?picture=7"
    tab.close()
  }
}
