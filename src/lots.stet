// A lot is the rolls for one order, which all get the same wash.
import server/store
import ./names { Name }
import ./sizing { Length, Terms }

pub type Lot {
  pub readonly recipe: Name,
  pub readonly square: Length,  // The side of each marked square, before it's washed.
  pub readonly terms: Terms,
}

pub Lot is store.Row

pub fn Lot.new(recipe: Name, square: Length, terms: Terms) -> Lot { Lot { recipe, square, terms } }
