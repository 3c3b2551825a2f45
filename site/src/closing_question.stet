// The question before a day is closed, which sums up the count.
import widgets/dialog
import ./common/findings_views { RemarkList }
import ./common/findings_words { Remark }

pub data FlaggedProduct { key product_id: Text, product: Text, remarks: List<Remark> }

// `summary` is empty if the count matches the book. `products` are those with a serious finding.
pub data Warning { summary: List<Remark>, products: List<FlaggedProduct> }

// `dialog.confirm` takes only plain text, so it couldn't mark a finding as serious.
pub view ClosingQuestion(title: Str, warning: Warning, on.answer: Bool) {
  <dialog.AlertDialog
    class="closing"
    aria-label={title}
    aria-describedby="closing-detail"
    on.close={on.answer(false)}
  >
    <div class="stack">
      <h2>{title}</h2>
      <div id="closing-detail" class="detail stack">
        if warning.summary.is_empty() {
          <p>"The count matches the book."</p>
        } else {
          <RemarkList remarks={warning.summary}/>
        }
        <p class="muted">"A closed day takes no more sales, and can't be opened again."</p>
        for flagged in warning.products {
          <div><b>{flagged.product}</b> " " <RemarkList remarks={flagged.remarks}/></div>
        }
      </div>
      <footer class="row">
        <button type="button" class="end" autofocus on.click={on.answer(false)}>"Not yet"</button>
        <button type="button" class="primary" on.click={on.answer(true)}>"Close it"</button>
      </footer>
    </div>
  </dialog.AlertDialog>
}
