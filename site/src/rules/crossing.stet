// A browser can't lock its storage, so one tab's save may land on top of another's.
import ./deals { Deals }
import ./record { Record }

// Puts back the steps that this tab had saved, if the record that it has now found lacks them. The
// found steps go first. But an ending among those would leave this tab's scans and misses too late
// to count, so they go second if that order has more of them count.
pub fn mended(found: Record, saved_before: Record, deals: Deals) -> Record {
  require found.id() == saved_before.id()

  usual = found.followed_by(saved_before)
  if usual == found { return usual }
  other = saved_before.followed_by(found)
  if spent(other, deals) > spent(usual, deals) { other } else { usual }
}

fn spent(record: Record, deals: Deals) -> (Int, Int) {
  play = deals.restore(record)
  (play.survey.miss_count(), play.scans_used())
}
