// What a reply says may still happen to its total.

pub type Outlook = expect_more(warning: Text) | can_be_corrected | nothing_to_add

pub const caution = "A late sale can still correct this total."

// `warning` is given if the total lacks a store. A final total that lacks none still mustn't read
// as an all-clear until the day is over.
pub fn Outlook.of(take warning: Text?, is_final: Bool, is_day_over: Bool) -> Outlook {
  if warning is some(text) { return :expect_more(text) }

  if is_final and not is_day_over { :can_be_corrected } else { :nothing_to_add }
}
