test "it finds every answer, and only tests indexes in its range" {
  for size in 0..=32 {
    for answer in 0..=size {
      expect answer == bisect(size, index => {
        expect 0 <= index < size
        index < answer
      })
    }
  }
}
