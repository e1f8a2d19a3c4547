// Running with no GPU, or with one that comes and goes.
import test_tabs { open_tab, role, wait }
import ./browsing { color_near, frame, open_storm, summary, tray_widths, water_figures }

with test_tabs

test "a browser with no GPU is told so" {
  tab = open_tab("/")
  wait(1s)
  expect tab.texts(role(:alert)) == ["This page needs a browser with WebGPU."]
}

test "the storm outlasts a lost GPU, and is drawn again" {
  set_time_limit(5m)
  tab = open_storm(400, 300)
  before = summary(tab)
  tab.lose_gpu(missing_for: 1s)
  tab.set_gpu_drawing(true)
  wait(2.5s)
  expect summary(tab) == before
  expect color_near(tab, vec2(-3.2, 8.5)).r > 150
}

test "the storm goes on after a GPU that was lost and found again while the tab was hidden" {
  set_time_limit(5m)
  tab = open_storm(400, 300)
  tab.hide()
  tab.lose_gpu(missing_for: 1s)
  wait(5s)
  tab.set_gpu_drawing(true)
  tab.show()
  wait(frame * 5)
  expect color_near(tab, vec2(-3.2, 8.5)).r > 150
}

// The page looks for a GPU every two seconds, so a gap of three outlasts the loss, and one doesn't.
test "whether or not any frame comes while the GPU is missing, the storm goes on" {
  set_time_limit(10m)
  tab = open_storm(400, 300)
  kept = tray_widths(tab)
  for (hidden_for, losses) in [(0s, 1), (1s, 1), (3s, 1), (3s, 2)] {
    tab.hide()
    for _ in 0..losses {
      tab.lose_gpu(missing_for: 0s)
      wait(hidden_for)
    }

    tab.show()
    wait(2.5s)
    figures = water_figures(tab)
    wait(frame * 2)
    expect water_figures(tab) != figures and tray_widths(tab) == kept
  }
}
