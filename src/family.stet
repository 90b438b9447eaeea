// The monkey families, and the things that they care about.
import ./grid { Room }

pub const family_count = 5

pub table Family | title: Str {
  langurs        | "Langurs"
  macaques       | "Macaques"
  howlers        | "Howlers"
  tamarins       | "Tamarins"
  capuchins      | "Capuchins"
}

pub type Resource = fruit | water | shade

// A number for each resource: what a room yields, what a family gets, or how much it cares.
pub data Amounts { fruit: Int = 0, water: Int = 0, shade: Int = 0 }

pub fn Amounts.get(self, resource: Resource) -> Int {
  match resource {
    :fruit => @fruit
    :water => @water
    :shade => @shade
  }
}

pub fn Amounts.set(edit self, resource: Resource, amount: Int) {
  match resource {
    :fruit => @fruit = amount
    :water => @water = amount
    :shade => @shade = amount
  }
}

pub const gift_kinds = 5

pub type Gift = mirror | bell | comb | drum | ribbon

// What the mapmaker learns by meeting a family.
pub data Wishes {
  tastes: Amounts,  // what one of each resource is worth to it
  wanted_rooms: List<Room>,
  favorite: Gift,
}
