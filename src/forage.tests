import ./samples { sample_palace }

fn range(palace: Palace, family: Family) -> List<Room> {
  grid.all_rooms().filter(room => reaches(palace, family, room))
}

test "a family forages two open doors from home, and no further" {
  expect range(sample_palace(), :langurs) == [11, 15, 16, 17]
  expect range(sample_palace().after(:open(11, 12)), :langurs) == [11, 12, 13, 15, 16, 17]
}

test "neighbors share a room equally, and what's left over is lost" {
  family = each(Family.langurs, Family.macaques, Family.howlers)
  expect harvest(sample_palace(), family) == Amounts { fruit: 2, water: 2, shade: 2 }
}

test "a family that's shut in keeps its own rooms to itself" {
  shut = sample_palace().after(:shut(11, 16))
  expect harvest(shut, :langurs) == Amounts { fruit: 6 }
  expect harvest(shut, :howlers) == Amounts { water: 3, shade: 3 }
}

test "the families never get more than the palace yields" (seed: u32, resource: Resource) {
  palace = samples.random_doors(seed)
  expect Family.all.sum(family => harvest(palace, family).get(resource))
    <= palace.rooms.sum(room => room.yield.get(resource))
}
