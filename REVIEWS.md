# Reviews

## 2027-01-08, of cb0dadd

**I found no bug.** Four cases are below for the owner to decide.

### What I tried

- **The proved rules, on the page in Chromium.** Two whole days of random switches, settings,
  incidents and calls by hand (371 steps, 72 calls). The watermark never went back, no first report
  changed, the reasons, accounts and hours added up, and each reading matched what had shown then.
- **40 more random days, in a test,** against sums taken straight from the sales. No longer wait or
  idle limit was ever scored as faster.
- **The largest day:** every store off from 09:24, with every sale sent twice. It ended in half a
  second, with all 13,030 sales counted once.
- **The controls:** 16 typed times, valid and not; the tables' sorts and searches; typing, paging and
  calling a minute while the day plays; the keys after a control is disabled; "New day" with a time
  half typed; and the layout at 1280 and 360 pixels. I didn't try a real phone or a screen reader.

### For the owner to decide

Each follows README.md. Each starts from the page as it opens, paused at 09:24:30.

1. **Should a copied reply say that stragglers may still come?** Skip to 09:58:30, start a network
   jam, skip two minutes and call 09:59 final. Play to 10:00:31, press "Read it now" and copy the
   09:00 hour's account. It ends "$36,830.83, Final. No final minute lacks a store." Ten stragglers
   then add $196.42. The page cautions that a row with no warning can change, but the analyst gets
   only the reply. It doesn't say that the hour's last minute was called early, either.
2. **Should a finished day still say "expect more"?** Press "New day" 110 times, and choose no wait
   and a 1-minute idle limit. Switch Summit off at 16:59:05, and end the day. At 17:00:11 the page
   says "Every sale has arrived, and its numbers won't change again". Yet the panel for 16:59 says
   "It still lacks Summit, so expect more", and the report warns of Summit for good. Summit had no
   sale left to send, and "expect more" is accepted for that, but here the page contradicts itself.
   It happened on 1 of the 197 days on which I tried those steps.
3. **May calling 16:59 move the 39 settings?** The ticket says that they take no notice of the
   button. Press "New day" once, choose a wait of 2 min, skip to 17:00:30, call 16:59 and end the
   day. It ends at 17:00:31 with "Your settings" 0.25% short, scored on 478 minutes. Without the
   press it ends at 17:02:13, 0.24% short on all 480. I saw no larger difference in five days.
4. **Should the button wait for a silent store?** Choose a wait of 2 min, switch Mall off and pick
   09:24 once it has ended. At 09:28:30 the button is still disabled, and names Mall. That keeps
   SPEC.md's rule, but an outage is when an analyst waits longest, and the button can't help her.
