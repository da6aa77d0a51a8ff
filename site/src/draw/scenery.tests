import ../testing/layouts { toggled }

test "the dump and an open alley clear the props in their way, and no others" {
  town = Town(1)
  alley = town.blocks[40].alleys[0]
  (lots, layout) = (lots_of(town), toggled(town, Layout(town), alley))
  standing = shapes_of(lots, town, layout).map(shape => shape.prop)
  for lot in lots {
    if lot.block == layout.dump or town.distance_to(alley, lot.prop.center) < 11 {
      expect not standing.has(lot.prop)
    } else if town.distance_to(alley, lot.prop.center) > 30 {
      expect standing.has(lot.prop)
    }
  }
}
