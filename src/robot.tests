import bytes

// memory_size rounds up to the allocator's blocks, so this measures enough robots to dwarf that.
test "the robot fits in a kilobyte" {
  robot = Robot.new(Grid { width: 16, height: 16 }, 0, CellSet.new(), 400, 4, :unlimited)
  copies = 8192
  expect bytes.memory_size(List.filled(copies, robot)).map(size => size / copies) == memory_bytes
  expect memory_bytes < 1000
}
