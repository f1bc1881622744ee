// Comparing single readings with the lot's median. washes.stet judges each one.
part of lots

// ## What the claims say of a lot

// Each open roll's single reading has been compared with a median, is near it and isn't sideways.
pub spec fn Lot.passes_median_check(self) -> Bool { @agrees_with_median() and @has_no_unchecked() }

// No open roll rests on an outlier, or a sideways or unchecked reading, by the time that the lot
// can be planned.
spec fn Lot.has_no_overdue_doubt(self) -> Bool {
  (@agrees_with_median() or any _, test in @rolls { test is :untested })
    and (@has_no_unchecked() or @awaits_readings())
}

// The median is the whole lot's, but an approved roll isn't checked again.
spec fn Lot.agrees_with_median(self) -> Bool {
  every roll, test in @rolls {
    if @is_open(roll) and test is :single(reading) {
      not stands_out(reading, compared(@rolls.values()), @square)
        and not looks_sideways(reading, compared(@rolls.values()), @square)
    }
  }
}

// A roll rests on one reading only if three or more count, so that there's a median to check it by.
spec fn Lot.has_no_unchecked(self) -> Bool {
  every roll, test in @rolls {
    if @is_open(roll) and test is :single(_) { compared(@rolls.values()).size >= 3 }
  }
}

spec fn Lot.has_no_unusual(self) -> Bool {
  every _, test in @rolls {
    if test is :single(reading) { not is_unusual(reading, @square) }
  }
}

// A test as it should be after a comparison with these readings. `is_complete` says that no roll is
// waiting for another.
spec fn after_median_check(
  is_open: Bool,
  test: Test,
  others: [Reading],
  square: Length,
  is_complete: Bool,
) -> Test {
  if not is_open { return test }
  match test {
    :single(reading) if stands_out(reading, others, square) => :doubted(reading, :outlier)
    :single(reading) if looks_sideways(reading, others, square) => :doubted(reading, :sideways)
    :single(reading) if others.size < 3 and is_complete => :doubted(reading, :unchecked)
    else => test
  }
}

// ## Raising doubts

// Doubts any outlier, or sideways or unchecked reading, in a lot that's otherwise ready for a plan.
// A lot can have one only if an earlier release saved it, or its approval was withdrawn. If it's
// waiting for a reading, it's judged after that.
pub fn Lot.raise_overdue_doubts(edit self) {
  claim if not @awaits_readings() { @passes_median_check() }

  claim identical(self, Lot { ..old self, rolls: @rolls })

  // Any other lot stays as it is.
  claim identical(self, old self) or (not (old self).passes_median_check() and @awaits_readings())

  if not @awaits_readings() { _ = @raise_doubts() }
}

// Returns the rolls that it doubted. This looks at every open roll, since a slip in one of the
// first only shows once others are in. A doubt stays even if the median moves back, so a technician
// who was asked for a reading can give it.
fn Lot.raise_doubts(edit self) -> List<Name> {
  claim identical(self, Lot { ..old self, rolls: @rolls })
  claim @rolls.keys() == (old @rolls).keys()
  claim every roll: Name {
    @rolls.get(roll)
      == if (old @rolls).get(roll) is some(test) {
        some(
          after_median_check(
            @is_open(roll),
            test,
            compared((old @rolls).values()),
            @square,
            not old @awaits_readings(),
          )
        )
      } else {
        none
      }
  }

  claim compared(@rolls.values()) == compared((old @rolls).values())

  median = washes.median_of(@rolls.values())
  is_complete = not @awaits_readings()
  approved = @approved_deliveries()
  var doubted = List<Name>()
  for roll, edit test in @rolls {
    if test is :single(reading)
        and washes.doubt_about(reading, median, @square, is_complete) is some(doubt)
        and delivery_in(@deliveries, roll) > approved {
      test = :doubted(reading, doubt)
      doubted.push(roll)
    }
  }

  proof same_compared((old @rolls).values(), @rolls.values())
  doubted
}
