# Reviews

## 2027-01-09, a second look (d63e179)

**I found three bugs.** I saw each in the built page, in Chromium, starting with nothing saved.

### Bugs, worst first

1. **Dragging a rug moves something else, or resizes the rug.**
   - *Input:* on a 390 by 844 touch screen, press Make a room, and add a rug. It arrives selected.
     Drag it up by 200 cm from (450, 330), where there's only bare rug.
   - *Right:* the rug moves. README.md says to add things "and drag them on the plan", and the
     editor's ticket asked for that on a phone.
   - *Seen:* Mina's sofa moves to (500, 50), and the rug stays. I dragged from 260 points spread over
     that rug, and none moved it: 214 moved a sofa, 23 moved the chalk, and 23 resized the rug.
   - *Also, with nothing near:* on an empty floor, give a rug Left 400, Top 200, Width 100 and Height
     60, and drag its middle 200 left and 100 up. It shrinks to 20 by 20, though no handle is drawn
     there. With a mouse at 1280 by 800, a rug of 40 by 40 grows to 240 by 140. Cartons of the same
     sizes move as they should.
2. **A piece that hits a flat wall squarely spins off, if the wall is made of two rectangles.**
   - *Input:* on an empty floor, add Mina's sofa, which arrives on felt at (450, 300). Add two walls
     with Top 100, Width 450 and Height 20, at Left 0 and Left 450. They look like one wall. Try it,
     and shove from the middle at -90° and 100%.
   - *Right:* it comes straight back, since the wall, the legs and the shove are the same on both
     sides. Off one wall that's 900 wide it does, and stops at (450, 200) and 0°.
   - *Seen:* it stops at (457, 236), turned 49° anticlockwise. At -70° it turns 82°, where one wall
     doesn't turn it at all. The ghost ends at the bump, so a player gets no warning.
   - *Also:* with no walls, a door from 250 to 350 and the sofa at 90°, a shove at 0° and 100% meets
     both jambs alike, and turns it 8°.
3. **With high contrast on, the selected label's name can't be read.**
   - *Input:* turn on forced colours, as a Windows contrast theme does. I used Chromium's emulation.
     Look at the labels under the plan, in room 1 or the editor.
   - *Right:* the selected one reads "Mina’s sofa", as clearly as the others.
   - *Seen:* the name is white on white, so in the editor that label is blank. In the editor with a
     dark theme, it's black on near black.

### For the owner to decide

1. **Is mending bug 2 worth spoiling some links?** README.md says that a change to the physics can
   spoil sent links and saved finishes. Here that's any finish which relies on such a bounce.
2. **Should a double click on Try it change the aim?** At 1280 by 800, try the first draft, set
   Direction to 165°, go back to the editor, and double-click Try it. The second click lands on the
   slider and sets -69°. An aim isn't a step, so Undo can't bring it back.

### What else I tried

These are places where the review below didn't look, and I found nothing more in them.

- **Physics,** in native tests: 2,700 shoves down corridors of exactly the piece's width left no
  scuff. 27,668 shoves with no bump each ended within 1 cm of their mirror image.
- **Random play:** 4,000 presses, keys and drags that interrupt each other, by mouse and by touch, in
  the editor and the game, gave no error. In 4,000 moves over the nine rooms, the parts added up.
- **Keys and fields:** Caps Lock, `c` with each modifier, keys from a slider or an open menu, a
  number field's arrows and the mouse wheel, and a title typed through an input method.
- **The browser:** storage that's blocked outright, links with a query or `/index.html`, dark mode,
  menus on a phone that's on its side, and room 9 with 600 steps on a processor slowed six times.

I didn't try another browser, a real phone or a screen reader either, or listen to the sounds.

## 2027-01-09, after Chalk it here (cbc81a1)

**I found no bug.**

### What I tried

I read the rules, the state and the controls, and played the page in Chromium, by mouse, keys and
emulated touch, in windows from 320 by 568 to 1920 by 1080.

- **The spec's hard cases:** keeping the other sofa, sending both out, and a sofa that starts against
  a wall and is shoved along it or away from it.
- **Physics:** 146,732 shoves in 20,000 random made rooms, in a native test. Every slide stopped
  within 4.2 seconds, and no piece left except by the door. The worst overlap at rest was 2 cm.
- **Chalking:** 40 random sessions of refits, shoves, chalk, Undo, Start over and doors. Chalking
  never moved a piece, and each finish that I sent was finished again by a friend following its Hint.
  The fullest room, chalked four times, took under 50 ms a press and had a link of 1,415 characters.
- **Links:** 1,200 that were cut short, doubled or had a byte changed, and some with punctuation
  stuck on. None broke the page or saved anything. Also Back and Forward, and one's own link.
- **Entries:** the largest and smallest 64-bit numbers, fractions, blanks, odd titles, and typing
  without Enter before pressing something else. Also double clicks on Back to the editor.
- **Saving:** reloads, two tabs, a frozen tab, coming back from another site, and full storage.

I didn't try another browser, a real phone or a screen reader, and didn't listen to the sounds.

### For the owner to decide

Each follows from a choice that README.md names, and I saw each happen. They're worst first.

1. **Should a finish in one tab end another tab's Undo?** It can cost a whole draft. Rename the
   draft, and replace it with a copy of room 1. In a second tab, press Make a room and Try it, and
   finish it, without editing anything. The first tab's Undo is now disabled, so the replaced draft
   can't be brought back.
2. **Should chalk near a wall lock the maker out of their try?** In the first draft, put Theo's sofa
   on felt and shove it out at 0° and 85%. Shove Mina's at -90° and 27%, and press `c`. The page shows
   three stars, with a warning that the chalk isn't wholly on the floor. Press Back to the editor,
   which has the focus. Try it and Copy link are disabled, and moving the chalk onto the floor begins
   the play afresh, so that try is lost. An earlier finish is dropped too, and a reload makes that final.
3. **Should a finish be sent with fewer stars than it showed?** Send Theo's out in the same way,
   shove Mina's at -180° and 2%, and press `c`. The result has three stars, but the editor says two.
   A friend's Hint has only Theo's shove, and leaves Mina's 15 cm off centre, for two stars.
4. **Should a friend's room outlast a reload?** Open a link, go to room 1, and reload. The door has
   gone, and so has the link from the address, so the friend has to find the message again.
5. **Should a piece in the doorway be chalkable?** On an empty floor, put Mina's sofa at (500, 300)
   and Theo's at (700, 300). Shove Theo's at 0° and 50%, then Mina's at 0° and 75%, and chalk Mina's.
   Theo's had been carted off, but now both read "Kept". The draft has a problem, so it can't be sent.
