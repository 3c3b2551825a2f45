// Says which cartons are spare by looking at every way that the day could have gone, and shows that
// the replay in spare.stet finds them.
part of spare

// Whether the book opened just this many cartons more than the fewest that would have done.
pub spec fn are_spare(spare: Int, line: Line, movements: [Movement]) -> Bool {
  opaque
  needed = opened_for(movements) - spare
  morning_of(line).could_serve(movements, Outcome { opened: needed, loose: 0 })
    and every other: Outcome {
      if other.loose == 0 and morning_of(line).could_serve(movements, other) {
        needed <= other.opened
      }
    }
}

spec fn opened_for(movements: [Movement]) -> Int {
  movements.count(movement => movement is :sale(sale) and sale.handover.opens_carton)
}

data Morning { packing: Packing, stock: Stock }

spec fn morning_of(line: Line) -> Morning {
  Morning { packing: line.packing, stock: line.brought_forward }
}

// A day that opens this many cartons, and ends with at least this many sachets outside the rest.
spec data Outcome { opened: Int, loose: Int }

// Whether the shops could have had all that they kept, with that outcome. Any number of cartons may
// be opened for any sale that stands.
spec fn Morning.could_serve(self, movements: [Movement], outcome: Outcome) -> Bool {
  Outcome { opened, loose } = outcome
  last = movements.last() else return opened == 0 and loose <= @stock.loose(@packing)
  earlier = movements[..movements.size - 1]
  match last {
    :load(goods) =>
      @could_serve(earlier, Outcome { opened, loose: max(0, loose - goods.loose(@packing)) })

    // The storekeeper takes what's there, so an unload never calls for a carton.
    :unload(goods) if loose > 0 =>
      @could_serve(earlier, Outcome { opened, loose: loose + goods.loose(@packing) })
    :sale(sale) if sale.cancelled is none => any cartons in 0..=opened {
      @could_serve(earlier, outcome.before_selling(sale.handover.goods, cartons, @packing))
    }
    else => @could_serve(earlier, outcome)
  }
}

spec fn Outcome.before_selling(self, goods: Stock, cartons: Int, packing: Packing) -> Outcome {
  Outcome {
    opened: @opened - cartons,
    loose: max(0, @loose + goods.loose(packing) - cartons * packing.sachets_per_carton()),
  }
}

// ## The replay is the best of those ways

// The day could have gone as the replay has it, and no other way beats that.
spec fn Morning.is_best(self, movements: [Movement], replay: Replay) -> Bool {
  opaque
  opened = opened_for(movements) - replay.spare_cartons
  opened >= 0
    and every loose in 0..=replay.loose { @could_serve(movements, Outcome { opened, loose }) }
    and every other: Outcome {
      if other.loose >= 0 and @could_serve(movements, other) {
        other.is_no_better(Outcome { opened, loose: replay.loose }, @packing)
      }
    }
}

// It opens at least as many cartons, and has more loose only by what the extra ones held.
spec fn Outcome.is_no_better(self, best: Outcome, packing: Packing) -> Bool {
  @opened >= best.opened
    and @loose <= best.loose + (@opened - best.opened) * packing.sachets_per_carton()
}

proof fn stays_best(morning: Morning, movements: [Movement], was: Replay, now: Replay) {
  spec earlier = movements[..movements.size - 1]

  require movements.size > 0 and morning.is_best(earlier, was)
  require was.after(movements[movements.size - 1], morning.packing) == now

  claim morning.is_best(movements, now)

  packing = morning.packing
  last = movements[movements.size - 1]
  best_before = Outcome { opened: opened_for(earlier) - was.spare_cartons, loose: was.loose }
  opened = opened_for(movements) - now.spare_cartons
  best = Outcome { opened, loose: now.loose }
  if last is :sale(sale) and sale.cancelled is none {
    goods = sale.handover.goods
    cartons = opened - best_before.opened
    prove every loose in 0..=now.loose {
      morning.could_serve(movements, Outcome { opened, loose })
    } by {
      prove morning.could_serve(
        earlier,
        Outcome { opened, loose }.before_selling(goods, cartons, packing),
      )
    }

    prove every other: Outcome {
      if other.loose >= 0 and morning.could_serve(movements, other) {
        other.is_no_better(best, packing)
      }
    } by {
      prove every more in 0..=other.opened {
        if morning.could_serve(earlier, other.before_selling(goods, more, packing)) {
          other.is_no_better(best, packing)
        }
      }
    }
  }
}

// A sale that was cancelled needed nothing, so the carton that was opened for it is spare.
proof fn cancelling_spares_one(line: Line, earlier: [Movement], sale: Sale) {
  spec later = earlier + [:sale(sale)]

  require sale.cancelled is not none and sale.handover.opens_carton

  claim every was: Int {
    every now: Line {
      if are_spare(was, line, earlier)
          and are_spare(now.spare_cartons, now, later)
          and morning_of(now) == morning_of(line) {
        now.spare_cartons == was + 1
      }
    }
  }

  prove opened_for(later) == opened_for(earlier) + 1
}
