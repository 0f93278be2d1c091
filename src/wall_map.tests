import ./grid { cell_at }

test "keeps the first thing that it's told about each wall" (sightings: List<(Slot, Bool)>) {
  var map = WallMap.new(Grid { width: 16, height: 16 }), plain = [Wall.unknown; max_slots]
  for (slot, is_wall) in sightings {
    is_news = plain[slot] is :unknown
    if is_news {
      plain[slot] = if is_wall { :closed } else { :open }
    }

    expect map.record(slot, is_wall) == is_news
  }

  for slot, wall in plain {
    expect map.at(slot) == wall
    expect map.hopeful().at(slot) == if wall is :closed { :closed } else { :open }
  }
}

test "an unknown passage is possible, but not known" {
  var map = WallMap.new(Grid { width: 2, height: 2 })
  corner = cell_at(0, 0)
  expect map.possible_exit(corner, :east) == cell_at(1, 0) and map.known_exit(corner, :east) is none
  expect map.possible_exit(corner, :west) is none

  _ = map.record(0, is_wall: true)
  _ = map.record(1, is_wall: false)
  expect map.possible_exit(cell_at(0, 1), :south) is none
  expect map.known_exit(cell_at(1, 0), :west) == corner
}

test "512 walls take 128 bytes" {
  expect WallMap.new(Grid { width: 16, height: 16 }).bits.size == 128
}
