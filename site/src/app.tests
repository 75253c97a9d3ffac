import test_tabs { css, open_tab }

with test_tabs

test "every screen fits a phone and a tablet" {
  set_time_limit(120s)
  tab = open_tab("/")
  for address in ["/?bill=28", "/?machine=4", "/?show=letters", "/?show=bills", "/?show=replace"] {
    tab.visit(address)
    for width in [360, 820] {
      tab.resize(width, 800)
      expect not tab.overflows_horizontally(css("html"))
    }
  }
}

test "clicking and typing at random breaks nothing" {
  set_time_limit(5m)
  open_tab(each("/", "/?machine=1", "/?show=letters")).run_random_steps(60)
}
