test "an axis covers its values in a few round steps" (low: u32, span: u32) {
  axis = Axis.covering(low, Int(low) + span)
  expect axis.low <= low and Int(low) + span <= axis.high and 2 <= axis.ticks().size <= 7
  expect axis.percent(axis.low) == 0.0 and axis.percent(axis.high) == 100.0
}

test "a side with no offers has no line" {
  levels = [Level { price: 2.00, supply: 100, demand: 0 }]
  plot = Plot.of(levels, none)
  expect plot.line(levels, :take_on) == ""
  expect plot.line(levels, :lease_out) == "0.0,50.0 66.7,50.0 66.7,0.0"
}

test "one wild offer doesn't squash the crossing" {
  crossing = Level { price: 2.00, supply: 100, demand: 100 }
  cheap = Level { price: 0.01, supply: 0, demand: 9_000_000 }
  dear = Level { price: 1_000.00, supply: 100, demand: 1 }
  plot = Plot.of([cheap, crossing, dear], crossing)
  expect (plot.weight.high, plot.price.high, plot.is_cropped) == (600, 800, true)
}
