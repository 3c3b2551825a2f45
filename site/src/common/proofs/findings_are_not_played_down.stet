// Proves that the words for a count never make light of what matters most.
part of findings_words

// The harm that must never happen: tomorrow starts with goods or seals that the book doesn't have,
// and the count was called a match, or only a smaller difference. `day` is all that was found.
pub proof fn more_than_the_book_is_never_played_down(
  line: Line,
  counted: Stock,
  day: [Findings],
  prices: Prices?,
  cash_surplus: Paise,
) {
  spec found = findings.compare(line, counted)

  require day.has(found)
  require counted.total(line.packing) > line.left.total(line.packing)
    or counted.cartons > line.left.cartons

  claim remarks(found, line.packing, prices).any(remark => remark.is_serious)
  claim tally_remarks(Tally.of(day, cash_surplus)).any(remark => remark.is_serious)
  claim Tally.of([found], cash_surplus).other_differences == 0

  prove -found.surplus <= packs.max_sachets
}

// Nor does a difference in the cash ever pass, however small it is and whatever else was found.
pub proof fn wrong_cash_is_never_played_down(cashing: Cashing, day: [Findings]) {
  require cashing.handed_in.units != cashing.takings.cash

  claim tally_remarks(Tally.of(day, cashing.surplus())).any(remark => remark.is_serious)
}
