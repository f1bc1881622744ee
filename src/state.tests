import ./sizing { Target, Terms }

fn approved_lot(recipe: Name) -> Lot {
  size = Target { size: 1000, under: 10, over: 10 }
  var lot = Lot(recipe, 500, Terms { length: size, width: size, max_groups: 1 })
  lot.approve(lot, Approval { number: 1, technician: "ayse", at: Moment.epoch(), patterns: [] })
  lot
}

test "the store refuses to replace or remove an approved lot" {
  stone = approved_lot("stone")
  expect not respects_approval(stone, approved_lot("enzyme"))
  expect not respects_approval(stone, none)

  var changed = copy stone
  _ = changed.change_recipe("enzyme")
  expect respects_approval(stone, changed) and respects_approval(changed, none)
}
