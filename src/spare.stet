// A carton is spare if the book opened it, but the sales that still stand didn't need it. Only
// cancelling a sale brings that about, and it needn't be the sale that the carton was opened for.
// So this goes through the day again, as if the cancelled sales had never taken anything.
part proofs/replay_opens_fewest

import ../share/findings
import ../share/line { Line }
import ../share/packs { Packing, Stock }
import ./state { Movement, Sale, Stamp }

// Give this a line and all of its movements, oldest first, whenever a sale is made or cancelled.
pub fn recounted(line: Line, movements: [Movement]) -> Line {
  claim identical(result, Line { ..line, spare_cartons: result.spare_cartons })
  claim are_spare(result.spare_cartons, line, movements)

  Line { ..line, spare_cartons: cartons(line, movements) }
}

pub fn cartons(line: Line, movements: [Movement]) -> Int {
  claim are_spare(result, line, movements)

  var replay = Replay { loose: line.brought_forward.loose(line.packing), spare_cartons: 0 }
  for done, movement in movements {
    // No way of serving the shops so far opens fewer cartons than the replay has.
    invariant morning_of(line).is_best(movements[..done], replay)

    spec earlier = replay
    replay = replay.after(movement, line.packing)
    proof stays_best(morning_of(line), movements[..done + 1], earlier, replay)
  }

  replay.spare_cartons
}

// Cancelling a sale is no way to get a carton opened. If the van is then counted as the book has
// it, that carton is pointed out. These are the steps that `sales.sell_item` and then
// `entries.undo_sale` take, as a bill is recorded and cancelled.
pub proof fn cancelling_hides_no_carton(
  line: Line,
  earlier: [Movement],
  sold: Line,
  sale: Sale,
  stamp: Stamp,
) {
  spec undone = Sale { ..sale, cancelled: stamp }

  require earlier.size < Size.max_items()
  require line.after_selling(sale.order) == some((sold, sale.handover))
  require sale.handover.opens_carton

  claim if recounted(line, earlier) returns before
      and recounted(sold, earlier + [:sale(sale)]) returns saved
      and saved.after_cancelling(sale.handover) returns restored
      and recounted(restored, earlier + [:sale(undone)]) returns cancelled {
    findings.compare(cancelled, cancelled.left).needless_cartons() == before.spare_cartons + 1
  }

  cancelling_spares_one(line, earlier, undone)
}

// `loose` is in sachets, and leaves out what's in the spare cartons.
data Replay { loose: Int, spare_cartons: Int } where loose >= 0

fn Replay.after(self, movement: Movement, packing: Packing) -> Replay {
  // Nothing that the storekeeper does makes a carton spare, or hides one that is.
  claim if movement is not :sale(_) { result.spare_cartons == @spare_cartons }

  // A cancelled sale needed nothing, so any carton that was opened for it is spare.
  claim if movement is :sale(sale) and sale.cancelled is not none {
    result.spare_cartons == @spare_cartons + Int(sale.handover.opens_carton)
      and result.loose == @loose
  }

  // A sale that stands is let off the fewest cartons that would cover what it handed over loose.
  claim if movement is :sale(sale) and sale.cancelled is none {
    needed = @spare_cartons + Int(sale.handover.opens_carton) - result.spare_cartons
    result.loose
        == @loose + needed * packing.sachets_per_carton() - sale.handover.goods.loose(packing)
      and (needed == 0 or (needed > 0 and result.loose < packing.sachets_per_carton()))
  }

  match movement {
    :load(goods) => Replay { ..self, loose: @loose + goods.loose(packing) }

    // Whatever else came off was out of a spare carton, and unloading it didn't make that needed.
    :unload(goods) => Replay { ..self, loose: max(0, @loose - goods.loose(packing)) }
    :sale(sale) => {
      taken = if sale.cancelled is none { sale.handover.goods.loose(packing) } else { 0 }
      needed = max(0, taken - @loose).ceil_div(packing.sachets_per_carton())
      Replay {
        loose: @loose + needed * packing.sachets_per_carton() - taken,
        spare_cartons: @spare_cartons + Int(sale.handover.opens_carton) - needed,
      }
    }
  }
}
