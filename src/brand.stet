// A brand, and the category that it's in now. A category can be corrected, so campaigns and
// postings store only their brand's name, and `State.brand` looks this up.
import ./site { Code }

pub data Brand { name: Code, category: Code }

pub fn Brand.competes_with(self, other: Brand) -> Bool {
  claim result == (@category == other.category and @name != other.name)

  @name != other.name and @category == other.category
}

test "a brand doesn't compete with itself, or with another category" {
  fizz = Brand { name: "fizz", category: "cola" }
  expect fizz.competes_with(Brand { name: "pop", category: "cola" })
  expect not fizz.competes_with(fizz)
  expect not fizz.competes_with(Brand { name: "zoom", category: "car" })
}
