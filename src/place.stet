// The name and the look of each room.
import ./family { Resource }

pub table Place | title: Str  | rich_in: Resource? | description: Str {
  courtyard     | "Courtyard" | none               | "Seats ring an old banyan."
  throne_room   | "Throne"    | none               | "A fig tree has grown straight through the throne."
  orangery      | "Orangery"  | :fruit             | "Orange trees have shouldered out the last of the glass."
  fig_court     | "Fig Court" | :fruit             | "Wasps lie drunk among the fallen figs."
  pantry        | "Pantry"    | :fruit             | "Bananas sprout from the royal spice jars."
  vinery        | "Vinery"    | :fruit             | "Grapes hang where the chandeliers once did."
  orchard       | "Orchard"   | :fruit             | "Every mango has had one small bite taken out of it."
  ballroom      | "Ballroom"  | :fruit             | "Melons ripen in pairs across the dance floor."
  cistern       | "Cistern"   | :water             | "Green steps go down into water as cold as a key."
  baths         | "Baths"     | :water             | "The queen's tub now seats eleven."
  fountain      | "Fountain"  | :water             | "A stone elephant dribbles from a broken trunk."
  stepwell      | "Stepwell"  | :water             | "You count ninety steps, and ink every one."
  lily_pool     | "Lily Pool" | :water             | "Frogs hold a rival parliament here."
  aqueduct      | "Aqueduct"  | :water             | "It leaks in so many places that it counts as rain."
  library       | "Library"   | :shade             | "The histories have been shredded for bedding."
  gallery       | "Gallery"   | :shade             | "Someone has given all the portraits tails."
  cloister      | "Cloister"  | :shade             | "The cool arches smell of moss and long naps."
  armory        | "Armory"    | :shade             | "Infants swing, asleep, in upturned helmets."
  aviary        | "Aviary"    | :shade             | "Creepers roof the cages. The parrots stay by choice."
  treasury      | "Treasury"  | :shade             | "The rubies were tasted long ago, and thrown out."
}
