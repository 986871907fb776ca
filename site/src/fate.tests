import ./helpers { laid }
import ./sampler { patterns }

test "lace holds, comes apart, sags or falls loose" {
  expect of(laid(patterns[0]).lace) == :holds
  expect of(laid(patterns[4], lifts: "uouo" + "ouooou").lace) == :comes_apart(2)
  expect of(laid(patterns[1], lifts: "ou" + "uuu").lace) == :sags([2])
  expect of(laid(patterns[0], lifts: "uuu").lace) == :falls_loose
}
