// Lots as earlier releases saved them. Don't change these types, since the store reads old rows by
// them.
part of lots

data ApprovalV1 {
  number: Int,
  technician: Text,
  at: Moment,
  patterns: List<Pattern>,
  held: Map<Name, Pattern> = Map(),
}

type LotV1 {
  recipe: Name,
  square: Length,
  terms: Terms,
  rolls: Map<Name, Test> = Map(),
  approval: ApprovalV1? = none,
  serial: Int = 0,
  withdrawals: Int = 0,
  deliveries: Map<Name, LaterDelivery> = Map(),
  earlier: List<ApprovalV1> = [],
}
  claim if @approval is not none {
    every roll in @rolls.keys() {
      @rolls[roll] is :single(_) | :confirmed(_) | :erratic(_) | :set_aside
        or (@deliveries.get(roll) else 1) > @earlier.size + 1
    }
  }

pub LotV1 is store.Row

// An approved lot's terms couldn't change then, so each of its approvals was given under them.
fn LotV1.upgraded(self) -> Lot {
  Lot {
    recipe: @recipe,
    square: @square,
    terms: @terms,
    rolls: @rolls,
    approval: @approval.map(approval => approval.upgraded(@terms)),
    serial: @serial,
    withdrawals: @withdrawals,
    deliveries: @deliveries,
    earlier: @earlier.map(approval => approval.upgraded(@terms)),
  }
}

fn ApprovalV1.upgraded(self, terms: Terms) -> Approval {
  Approval {
    number: @number,
    technician: @technician,
    at: @at,
    terms,
    patterns: @patterns,
    held: @held,
  }
}
