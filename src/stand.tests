import ./fixtures { run_of }

test "unplugging a part leaves the clocks and luck that a cut before it does" (seed: Int) {
  (last_part, next): (Part, Part) = each((:battery, :motor), (:display, :light))
  setup = Setup { seed, short: :chafed(:ground), twins: [:motor, :light] }
  expect run_of(setup, 3, last_part) == run_of(Setup { ..setup, cut_before: next }, 3, last_part)
}
