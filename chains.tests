test "a steady turnover of keys needs no more memory" {
  var window = Chains<Int>.new()
  for key in 0..1000 {
    window.link(key, key + 1)
    window.cut_after(key - 3)
  }

  expect window.size == 3 and window.ids.size == 4 and window.keys.size == 5
}
