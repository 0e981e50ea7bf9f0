import test_tabs { css, open_blank_tab, wait }

test "the first scene has a green heap, under dark water" with test_tabs {
  set_time_limit(120s)
  tab = open_blank_tab()
  tab.add_gpu()
  tab.resize(560, 365)
  tab.visit("/")
  tab.set_frame_rate(10)
  tab.set_gpu_drawing(false)
  wait(10s)
  tab.set_gpu_drawing(true)
  wait(200ms)
  (heap, water) =
    (tab.color_at(css("canvas"), 480.0, 345.0), tab.color_at(css("canvas"), 20.0, 30.0))
  expect heap.g > 100 and heap.g > heap.r and water.g < 40
}
