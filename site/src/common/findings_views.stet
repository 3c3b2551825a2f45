// Draws what the evening's count found.
import icons { Icon }
import ../../../share/findings
import ../../../share/line { Line }
import ../../../share/money { Paise }
import ../../../src/days { NamedLine }
import ./findings_words { Remark, cash_remark, remarks }

pub view RemarkList(remarks: List<Remark>) {
  <ul class="remarks">
    for remark in remarks key remark.text {
      <li class={if remark.is_serious { "danger" } else { "warning" }}>
        <Icon name={if remark.is_serious { icons.triangle_alert } else { icons.info }}/>
        {remark.text}
      </li>
    }
    if remarks.is_empty() {
      <li class="success"><Icon name={icons.check}/>"Matches the book"</li>
    }
  </ul>
}

fn closing_remarks(line: Line) -> List<Remark> {
  remarks(findings.at_closing(line), line.packing, line.closing_prices)
}

// What was found on a van that has been counted.
pub view FindingsPanel(lines: List<NamedLine>, cash_surplus: Paise) {
  live flagged = lines
    .map(named => (copy named, closing_remarks(named.line)))
    .filter(((_, found)) => not found.is_empty())

  if @flagged.is_empty() and cash_surplus == 0 {
    <p class="alert success">"The count matched the book, and nothing was opened without need."</p>
  } else {
    <div class="card findings">
      <h2>"What the count found"</h2>
      <ul class="list">
        for (named, found) in @flagged key named.product_id {
          <li><b>{named.product}</b> " " <RemarkList remarks={found}/></li>
        }
        if cash_surplus != 0 {
          <li><b>"Cash"</b> " " <RemarkList remarks={[cash_remark(cash_surplus)]}/></li>
        }
      </ul>
    </div>
  }
}
