import ./town { distance_to_segment }

test "every block has props, and none stands in a street" {
  town = Town(each(1, 2, 3))
  for number, block in town.blocks {
    props = props_on(town, number)
    expect not props.is_empty()
    for prop in props {
      expect town.block_at(prop.center) == number
      for (from, to) in town.sides_of(block) {
        expect distance_to_segment(prop.center, from, to) > prop.half_size.y + 7.5
      }
    }
  }
}
