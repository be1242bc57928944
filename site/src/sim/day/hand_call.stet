// How a day makes a call by hand. rules/hand_call.stet says when one can be made.
//
// Like a new setting, it takes effect in the next second. Until then its minute is the day's
// `pending_call`. `Day.tick` then makes that call if it's still due, and forgets it either way.
part of day

// Of several calls in one second, the latest minute counts.
pub fn Day.call_final(edit self, minute: Size) {
  // It changes no total and no setting.
  claim identical(self, Day { ..old self, pending_call: @pending_call })
  claim @due_call_end()
    == if can_be_called(@pipeline.watermark, @policy, 60 * (minute + 1)) {
      max((old self).due_call_end(), 60 * (minute + 1))
    } else {
      (old self).due_call_end()
    }

  // A call that's refused isn't kept for later.
  claim @pending_call == old @pending_call or @due_call_end() == 60 * (minute + 1)

  if obstacle(@pipeline, @policy, minute) is none and not @is_about_to_call(minute) {
    @pending_call = minute
  }
}

// The pending call is due unless something now stands in its way, as a lower idle limit can.
fn Day.due_call(self) -> Size? {
  minute = try @pending_call
  if obstacle(@pipeline, @policy, minute) is none { minute } else { none }
}

pub fn Day.is_about_to_call(self, minute: Int) -> Bool {
  claim result == (@pipeline.watermark.time < 60 * (minute + 1) <= @due_call_end())

  @due_call() is some(last) and @pipeline.ledger.finals.size <= minute <= last
}

// Where the due call is about to take the watermark, or 0 if none is due.
spec fn Day.due_call_end(self) -> Int {
  minute = @pending_call else return 0
  if can_be_called(@pipeline.watermark, @policy, 60 * (minute + 1)) { 60 * (minute + 1) } else { 0 }
}

// The first second has made final what was about to be called, and no call is left pending. Of
// the minutes that have gone final, just those that it made early are marked as called by hand.
spec fn Day.has_made_due_call(self, earlier: Day) -> Bool {
  (was, finals) = (earlier.pipeline.watermark, @pipeline.ledger.finals)
  if @pipeline.watermark.now == was.now { return identical(self, earlier) }

  @pending_call is none
    and @pipeline.watermark.time >= earlier.due_call_end()
    and every minute in earlier.pipeline.ledger.finals.size..finals.size {
      end = 60 * (minute + 1)
      finals[minute].by_hand == (was.next_time(earlier.policy) < end <= earlier.due_call_end())
        and (end > earlier.due_call_end() or finals[minute].at == was.now + 1)
    }
}
