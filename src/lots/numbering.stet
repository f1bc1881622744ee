// Which delivery each roll is in, and which terms it goes by. The top of lots.stet says what
// current, late and open mean.
part of lots

type LaterDelivery = Int where it >= 2

pub fn Lot.current_delivery(self) -> Int { @earlier.size + 1 }

// The delivery that a late roll is in.
fn Lot.next_delivery(self) -> LaterDelivery { @current_delivery() + 1 }

pub fn Lot.delivery_of(self, roll: Name) -> Int { delivery_in(@deliveries, roll) }

fn delivery_in(deliveries: Map<Name, LaterDelivery>, roll: Name) -> Int {
  deliveries.get(roll) else 1
}

pub fn Lot.approved_deliveries(self) -> Int {
  @earlier.size + if @approval is none { 0 } else { 1 }
}

pub fn Lot.has_one_delivery(self) -> Bool { @deliveries.is_empty() and @earlier.is_empty() }

pub fn Lot.is_open(self, roll: Name) -> Bool { @delivery_of(roll) > @approved_deliveries() }

pub fn Lot.is_late(self, roll: Name) -> Bool { @delivery_of(roll) > @current_delivery() }

pub fn Lot.late_rolls(self) -> List<Name> { @rolls.keys().filter(roll => @is_late(roll)) }

pub fn Lot.late_count(self) -> Int { @deliveries.count((roll, _) => @is_late(roll)) }

// The terms that a delivery was approved under, or the lot's own if it hasn't been.
pub fn Lot.terms_for(self, delivery: Int) -> Terms {
  if delivery == @current_delivery() and @approval is some(latest) { return latest.terms }
  @earlier.get(delivery - 1)?.terms else @terms
}

pub fn Lot.terms_of(self, roll: Name) -> Terms { @terms_for(@delivery_of(roll)) }
