// The fuel that's in the yard and not yet under the pot.
import ./stack { Fuel }

pub type Woodpile { counts: [Size; 3] }

table first_count(fuel: Fuel) -> Size {
  :straw => 14
  :husks => 22
  :log   => 12
}

pub fn Woodpile.first() -> Woodpile {
  var woodpile = Woodpile { counts: [0, 0, 0] }
  for fuel in Fuel.all { woodpile.add(fuel, first_count(fuel)) }
  woodpile
}

pub fn Woodpile.count(self, fuel: Fuel) -> Size { @counts[Int(fuel)] }

pub fn Woodpile.add(edit self, fuel: Fuel, count: Size) { @counts[Int(fuel)] += count }

pub fn Woodpile.remove_one(edit self, fuel: Fuel) {
  require @count(fuel) > 0

  @counts[Int(fuel)] -= 1
}
