# Reviews

## 2027-01-09, after Chalk it here (cbc81a1)

**I found no bug.**

### What I tried

I read the rules, the state and the controls, and played the page in Chromium, by mouse, keys and
emulated touch, in windows from 320 by 568 to 1920 by 1080.

- **The spec's hard cases:** keeping the other sofa, sending both out, and a sofa that starts against
  a wall and is shoved along it or away from it.
- **Physics:** 146,732 shoves in 20,000 random made rooms, in a native test. Every slide stopped
  within 4.2 seconds, and no piece left except by the door. The worst overlap at rest was 2 cm.
- **Chalking:** 40 random sessions of refits, shoves, chalk, Undo, Start over and doors. Chalking
  never moved a piece, and each finish that I sent was finished again by a friend following its Hint.
  The fullest room, chalked four times, took under 50 ms a press and had a link of 1,415 characters.
- **Links:** 1,200 that were cut short, doubled or had a byte changed, and some with punctuation
  stuck on. None broke the page or saved anything. Also Back and Forward, and one's own link.
- **Entries:** the largest and smallest 64-bit numbers, fractions, blanks, odd titles, and typing
  without Enter before pressing something else. Also double clicks on Back to the editor.
- **Saving:** reloads, two tabs, a frozen tab, coming back from another site, and full storage.

I didn't try another browser, a real phone or a screen reader, and didn't listen to the sounds.

### For the owner to decide

Each follows from a choice that README.md names, and I saw each happen. They're worst first.

1. **Should a finish in one tab end another tab's Undo?** It can cost a whole draft. Rename the
   draft, and replace it with a copy of room 1. In a second tab, press Make a room and Try it, and
   finish it, without editing anything. The first tab's Undo is now disabled, so the replaced draft
   can't be brought back.
2. **Should chalk near a wall lock the maker out of their try?** In the first draft, put Theo's sofa
   on felt and shove it out at 0° and 85%. Shove Mina's at -90° and 27%, and press `c`. The page shows
   three stars, with a warning that the chalk isn't wholly on the floor. Press Back to the editor,
   which has the focus. Try it and Copy link are disabled, and moving the chalk onto the floor begins
   the play afresh, so that try is lost. An earlier finish is dropped too, and a reload makes that final.
3. **Should a finish be sent with fewer stars than it showed?** Send Theo's out in the same way,
   shove Mina's at -180° and 2%, and press `c`. The result has three stars, but the editor says two.
   A friend's Hint has only Theo's shove, and leaves Mina's 15 cm off centre, for two stars.
4. **Should a friend's room outlast a reload?** Open a link, go to room 1, and reload. The door has
   gone, and so has the link from the address, so the friend has to find the message again.
5. **Should a piece in the doorway be chalkable?** On an empty floor, put Mina's sofa at (500, 300)
   and Theo's at (700, 300). Shove Theo's at 0° and 50%, then Mina's at 0° and 75%, and chalk Mina's.
   Theo's had been carted off, but now both read "Kept". The draft has a problem, so it can't be sent.
