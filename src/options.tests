expect Directions.read("Up-Left, right,right") == Directions { allowed: [:up_left, :right] }
expect Directions.read("all")?.allowed.size == 8
expect Directions.read(each("", "right,", "sideways")) is none

expect GridSize.read("15")?.shape == Shape { width: 15, height: 15 }
expect GridSize.read("15x10")?.shape == Shape { width: 15, height: 10 }
expect GridSize.read(each("", "0", "-3", "5x", "5x0", "5x5x5", "4000000000")) is none
