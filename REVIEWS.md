# Reviews

## 2027-01-08, of 3baed28

**I found one bug,** in the page's controls, and no wrong figure. One more case is for the owner to
decide. The four in the review below are still open.

### The bug: after a time is typed, a click on "Copy" is lost, and the old reply stays on the clipboard

**Input.** Start from the page as it opens, paused at 09:24:30, in a window of 1280 by 800.

1. Click "Explain an analyst's report", and then "Copy this account for the analyst".
2. Replace the text in "Read at" with `09:10`. Don't press Enter.
3. Click "Copy this account for the analyst" once, with the mouse, and paste.

**The right answer** begins "Whole day, as read at 09:10:00: $6,596.87". README.md says that a typed
time is taken on leaving the field, and that this button copies the account.

**What it did.** The panel changed to 09:10:00 and $6,596.87, but nothing was copied, and no error
showed. The paste begins "Whole day, as read at 09:19:00: $11,205.37", so the analyst would get the
account of another reading. If step 3 comes soon after step 1, "The reply is on your clipboard" is
still showing. The button ends up 147 pixels from where it was pressed. A second click works, and so
does pressing Enter first.

- The click was lost for 22 of the 25 whole minutes from 09:00 to 09:24. So was an emulated tap
  after typing `09:10`, at 390, 1024 and 1280 pixels.
- A mouse click on a row is lost too. Skip to 10:24:30, type `09:10` and click "10:00 hour". That
  hour's account should show, but the whole day's stays.

### For the owner to decide

1. **Should the page work in a high-contrast theme?** With Chromium's forced colors emulated, every
   bar but the picked one is blank, and so are the dots for counted sales and most of the key. The
   chart loses its mark for "What really happened", and the picked row's name is black on dark blue.
   The figures can still be read. Neither SPEC.md nor README.md promises this.

### What I tried

I used the built site in Chromium, and looked where the last review didn't.

- **The ticket's eight cases,** and a press that lapses and is revived by changing the idle limit.
- **A day of many corrections:** four stores off from 09:24 to 16:04, with every sale sent twice,
  made 9,292. It kept up 60× through the upload, a search and a sort, at 12 to 18 frames a second.
- **A whole day played at 60×,** with an outage and a jam. It ended on the same text as "End the day"
  gave, and used 13 MB. Six seconds without a frame didn't make the clock leap.
- **The browser:** Back with and without its cache, a reload, the real clipboard, taps, dark mode,
  tooltips while the day moves, and the keys with modifiers, with Caps Lock and with the guide open.
- **The tables:** paging through 480 rows full of ties, and a search whose last page goes away.
- **16 widths from 320 to 1920 pixels,** with the largest amounts and most warnings. The page never
  scrolled sideways. At 320, a six-figure headline amount runs 7 pixels past its column.

I didn't try another browser, a real phone or a screen reader.

## 2027-01-08, of cb0dadd

**I found no bug.** Four cases are below for the owner to decide.

### What I tried

- **The proved rules, on the page in Chromium.** Two whole days of random switches, settings,
  incidents and calls by hand (371 steps, 72 calls). The watermark never went back, no first report
  changed, the reasons, accounts and hours added up, and each reading matched what had shown then.
- **40 more random days, in a test,** against sums taken straight from the sales. No longer wait or
  idle limit was ever scored as faster.
- **The largest day:** every store off from 09:24, with every sale sent twice. It ended in half a
  second, with all 13,030 sales counted once.
- **The controls:** 16 typed times, valid and not; the tables' sorts and searches; typing, paging and
  calling a minute while the day plays; the keys after a control is disabled; "New day" with a time
  half typed; and the layout at 1280 and 360 pixels. I didn't try a real phone or a screen reader.

### For the owner to decide

Each follows README.md. Each starts from the page as it opens, paused at 09:24:30.

1. **Should a copied reply say that stragglers may still come?** Skip to 09:58:30, start a network
   jam, skip two minutes and call 09:59 final. Play to 10:00:31, press "Read it now" and copy the
   09:00 hour's account. It ends "$36,830.83, Final. No final minute lacks a store." Ten stragglers
   then add $196.42. The page cautions that a row with no warning can change, but the analyst gets
   only the reply. It doesn't say that the hour's last minute was called early, either.
2. **Should a finished day still say "expect more"?** Press "New day" 110 times, and choose no wait
   and a 1-minute idle limit. Switch Summit off at 16:59:05, and end the day. At 17:00:11 the page
   says "Every sale has arrived, and its numbers won't change again". Yet the panel for 16:59 says
   "It still lacks Summit, so expect more", and the report warns of Summit for good. Summit had no
   sale left to send, and "expect more" is accepted for that, but here the page contradicts itself.
   It happened on 1 of the 197 days on which I tried those steps.
3. **May calling 16:59 move the 39 settings?** The ticket says that they take no notice of the
   button. Press "New day" once, choose a wait of 2 min, skip to 17:00:30, call 16:59 and end the
   day. It ends at 17:00:31 with "Your settings" 0.25% short, scored on 478 minutes. Without the
   press it ends at 17:02:13, 0.24% short on all 480. I saw no larger difference in five days.
4. **Should the button wait for a silent store?** Choose a wait of 2 min, switch Mall off and pick
   09:24 once it has ended. At 09:28:30 the button is still disabled, and names Mall. That keeps
   SPEC.md's rule, but an outage is when an analyst waits longest, and the button can't help her.
