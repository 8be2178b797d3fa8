test "the window keeps the last bytes as it moves along" {
  var window = Window.new(), all = List.filled(window_size, u8(0))
  for i in 0..3 * buffer_size {
    window.push(u8(i % 251))
    all.push(u8(i % 251))
    if i % 4094 < 2 {
      expect window.last(window_size) == all.last_items(window_size)
    }
  }
}
