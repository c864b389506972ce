test stretch_for {
  0, 300         => 0
  21, 300        => 10
  301, 300       => 100
  1_000_000, 300 => 300
  1_000_000, 0   => 0
}

// Otherwise, content that's caught as it springs back would jump.
test "every stretch has a pull that gives it exactly" (viewport: Viewport, wanted: Viewport) {
  stretch = min(wanted, viewport)
  expect stretch_for(pull_for(stretch, viewport), viewport) == stretch
}
