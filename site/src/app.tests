import test_tabs { BrowserTab, css, open_blank_tab, open_tab, wait }

with test_tabs

// The GPU is drawn in software, so the window is small and frames are few.
fn open() -> BrowserTab {
  tab = open_blank_tab()
  tab.add_gpu()
  tab.resize(640, 400)
  tab.set_frame_rate(4)
  tab.set_gpu_drawing(false)
  tab.visit("/")
  tab
}

// Lets time pass unseen, and then draws a frame.
fn look_after(tab: BrowserTab, time: Duration) {
  wait(time)
  tab.set_gpu_drawing(true)
  wait(250ms)
  tab.set_gpu_drawing(false)
}

test "a browser without WebGPU is told so" {
  expect open_tab("/").is_visible("This page needs WebGPU.")
}

test "the sky is blue at noon, red at sunset and dark at night" {
  tab = open()
  look_after(tab, 45s)
  noon = tab.color_at(css("canvas"), 40.0, 20.0)
  look_after(tab, 53s)
  sunset = tab.color_at(css("canvas"), 600.0, 70.0)
  look_after(tab, 22s)
  night = tab.color_at(css("canvas"), 40.0, 20.0)
  expect noon.b > 180 and noon.b > noon.r
  expect sunset.r > sunset.b + 40
  expect night.r < 90 and night.b > night.r
}
