// The lots that are made from a saved one, and are never saved themselves. The top of lots.stet
// says what each kind is for.
part of lots

// ## A plan's view

// The lot as a plan has it: any approval is now an earlier one, and the late rolls are the current
// delivery.
pub fn Lot.for_plan(self) -> Lot { Lot { ..self, approval: none, earlier: @approvals() } }

// The lot as the plan for its latest approval had it, but with any rolls that have come since.
pub fn Lot.before_approval(self) -> Lot {
  Lot { ..self, terms: @approval?.terms else @terms, approval: none }
}

// ## Pieces

// Some of the rolls, as a new lot of their own with these terms.
pub fn Lot.only(self, terms: Terms, is_wanted: fn(Name) -> Bool) -> Lot {
  claim result.is_part_of(@under(terms)) and result.rolls.keys() == @rolls.keys().filter(is_wanted)
  claim every roll: Name {
    result.rolls.has(roll) == (@rolls.has(roll) and is_wanted(roll))
  }

  rolls = @rolls.filter((roll, _) => is_wanted(roll))
  Lot { recipe: @recipe, square: @square, terms, rolls }
}

// One delivery's rolls, with the terms that they go by.
pub fn Lot.only_delivery(self, number: Int) -> Lot {
  claim result.is_part_of(@under(@terms_for(number)))
  claim result.rolls.keys() == @rolls.keys().filter(roll => @delivery_of(roll) == number)
  claim every roll: Name {
    result.rolls.has(roll) == (@rolls.has(roll) and @delivery_of(roll) == number)
  }

  @only(@terms_for(number), roll => @delivery_of(roll) == number)
}

// Each of this lot's rolls is in `whole`, and would finish the same there.
pub spec fn Lot.is_part_of(self, whole: Lot) -> Bool {
  @square == whole.square and @terms == whole.terms and every roll: Name {
    if @rolls.has(roll) { @rolls.get(roll) == whole.rolls.get(roll) }
  }
}

// ## For claims about terms

// The lot as it would be with other terms.
pub spec fn Lot.under(self, terms: Terms) -> Lot { Lot { ..self, terms } }

// The lot with the terms that a roll's line goes by.
pub spec fn Lot.for_roll(self, roll: Name) -> Lot { @under(@terms_of(roll)) }
