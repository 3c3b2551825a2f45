// Puts what the evening's count found into words.
part proofs/findings_are_not_played_down

import ../../../share/billing { Cashing }
import ../../../share/findings { Findings, Tally }
import ../../../share/line { Line }
import ../../../share/money { Paise, Prices }
import ../../../share/packs { Count, Packing, Stock, Unit }

pub data Remark { text: Text, is_serious: Bool }

// Returns nothing if the count matches the book.
pub fn remarks(found: Findings, packing: Packing, prices: Prices?) -> List<Remark> {
  require -found.surplus <= packs.max_sachets

  // Each finding about cartons or about the amount looks serious, and nothing else does.
  claim result.count(remark => remark.is_serious)
    == Int(found.unasked_cartons > 0)
      + Int(found.spare_cartons > 0)
      + Int(found.extra_sealed_cartons > 0)
      + Int(found.surplus != 0)

  var all = List<Remark>()
  if found.unasked_cartons > 0 {
    all.push(serious("{Unit.carton.text(found.unasked_cartons)} opened without need"))
  }

  if found.spare_cartons > 0 {
    all.push(
      serious("{Unit.carton.text(found.spare_cartons)} opened without need, for a cancelled sale")
    )
  }

  if found.needless_strips > 0 {
    all.push(mild("{Unit.strip.text(found.needless_strips)} opened without need"))
  }

  if found.extra_sealed_cartons > 0 {
    all.push(serious(more_than_expected(found.extra_sealed_cartons, "sealed carton")))
  }

  if found.extra_whole_strips > 0 {
    all.push(mild(more_than_expected(found.extra_whole_strips, "whole strip")))
  }

  if found.surplus < 0 {
    all.push(serious(shortage_text(-found.surplus, packing, prices)))
  }

  if found.surplus > 0 {
    all.push(serious("Over by {sachets_text(found.surplus, packing)}"))
  }

  all
}

pub fn tally_remarks(tally: Tally) -> List<Remark> {
  var all = List<Remark>()
  if tally.needless_cartons > 0 {
    all.push(serious("{Unit.carton.text(tally.needless_cartons)} opened without need"))
  }

  if tally.products_short > 0 {
    all.push(serious("{tally.products_short.with_noun("product", "products")} short"))
  }

  if tally.products_over > 0 {
    all.push(serious("{tally.products_over.with_noun("product", "products")} over"))
  }

  if tally.extra_sealed_cartons > 0 {
    all.push(serious(more_than_expected(tally.extra_sealed_cartons, "sealed carton")))
  }

  if tally.cash_surplus != 0 { all.push(cash_remark(tally.cash_surplus)) }

  if tally.other_differences > 0 {
    all.push(mild(tally.other_differences.with_noun("smaller difference", "smaller differences")))
  }

  all
}

pub fn cash_remark(surplus: Paise) -> Remark {
  serious(
    if surplus < 0 {
      "Cash short by {money.text(-surplus)}"
    } else {
      "Cash over by {money.text(surplus)}"
    }
  )
}

pub fn serious(text: Str) -> Remark { Remark { text, is_serious: true } }
fn mild(text: Str) -> Remark { Remark { text, is_serious: false } }

fn more_than_expected(count: Int, pack: Str) -> Text {
  "{count.with_noun("more {pack}", "more {pack}s")} than the book expects"
}

fn shortage_text(sachets: Count, packing: Packing, prices: Prices?) -> Text {
  short = "Short by {sachets_text(sachets, packing)}"
  worth = prices?.of_goods(packing.in_packs(sachets)) else return short
  "{short}, worth {money.text(worth)}"
}

// Says "32 sachets (2 strips)", since a large number of sachets is hard to picture.
fn sachets_text(sachets: Int, packing: Packing) -> Text {
  plain = Unit.sachet.text(sachets)
  unit = Unit.all.first_where(it => sachets % packing.sachets_in(it) == 0) else return plain
  if unit is :sachet { plain } else { "{plain} ({unit.text(sachets / packing.sachets_in(unit))})" }
}
