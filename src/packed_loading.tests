// The first arc decides whether the loading is narrow.
fn loading_of(count: Int, first: i32) -> Loading {
  List.filled_by(count, arc => if arc == 0 { first } else { i32(arc + 1) })
}

test "the vector sum is the ordinary one" (count: u8, is_wide: Bool) {
  loading = loading_of(count, if is_wide { 65_536 } else { 65_535 })
  packed = PackedLoading.new(loading)
  expect (packed is :wide(_)) == (is_wide and count > 0)
  expect packed.minutes_driven(loading.map(_ => 0.5)) == F64(loading.sum()) / 2.0
}

test "narrow and wide loadings can be subtracted and scaled" {
  (a, b) =
    (loading_of(70, each(9, 65_535, 1_000_000_000)), loading_of(70, each(0, 70_000)).reversed())
  expect PackedLoading.new(a).less(PackedLoading.new(b))
    == List.filled_by(70, arc => F64(a[arc] - b[arc]))

  var volumes = List.filled(70, 5)
  PackedLoading.new(a).add_to(edit volumes, -(1 << 32))
  expect volumes == a.map(trips => 5 - (1 << 32) * Int(trips))
}
