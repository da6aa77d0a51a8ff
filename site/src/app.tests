import shading { vec2 }
import test_tabs { open_tab, wait }
import ./helpers { color_at, draw_frame, is_asphalt, is_water, open_town }

with test_tabs

test "the town is an island, with streets on it and bridges over its river" {
  set_time_limit(120s)
  (tab, town) = (open_town(), Town(1))
  bridges = town.streets_of_kind(:bridge)
  draw_frame(tab)
  expect is_water(color_at(tab, vec2(-1300, -850)))
  expect is_asphalt(color_at(tab, town.middle_of(1)))
  expect is_asphalt(color_at(tab, town.middle_of(bridges[0])))
  expect is_water(color_at(tab, town.middle_of(bridges[0]) + town.downstream * 40))
}

test "the town is drawn again after the GPU is lost" {
  set_time_limit(120s)
  tab = open_town()
  tab.lose_gpu(missing_for: 1s)
  wait(3s)
  draw_frame(tab)
  expect is_water(color_at(tab, vec2(-1300, -850)))
}

test "a browser with no GPU is told so" {
  expect open_tab("/").is_visible("This page needs WebGPU.")
}
