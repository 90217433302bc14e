# Reviews

## 2027-01-08, of 4f2e198

One bug, and two questions for the owner.

**Tried in the built page, in Chromium:** the ticket's links and its cut; odd links; T during a cut and during a reel; Undo, Redo and reloading; three tabs, one on a friend's link; getting a replaced web back, a full list and a full storage; a tie, a fall and a mouse whose release is lost; and the sound itself, which is silence for a slack span and 220 Hz for A3. **Tried through the rules:** about 120,000 presses of Tune on random webs of up to 300 spans, with and without beads. Each was compared with the web as it came to rest from where it was, and as it's read back from its link. No count was wrong. The slowest presses found on a cut orb or rosette took under a second in the page. Touch and other browsers weren't tried.

### Bug: Tune takes spans off their beads' notes, and leaves the web more out of tune

**Input.** Choose New web, then Rosette, in Moonrise. With Reel, click each of the 72 spans to give it a bead. Cut from (580, 20) to (380, 680), and press T twice. The button reads "Tune 3". Press it.

**Right answer.** The spans that are on their beads' notes stay there, and if none of the three can be mended, the web is left as it is. README.md says that Tune gives a beaded span another note only if its bead's "would silence a span". Here they're already on those notes, and no span is within 1% of going slack. A search that finds nothing better shouldn't make things worse.

**What it did.** Two spans that sang their beads' G5 went to A5. No span came into tune, and none was taken in. The page said "5 spans stayed out of tune", though two of those had been in tune, and the button read "Tune 5". Further presses don't bring them back, but Undo does.

On the orb, with a bead on every span and a cut from (680, 20) to (800, 680), four presses leave the button at 3, 4, 5 and 6. Only the last takes nothing in, and it moves a span from its bead's A5 to C6. Of 465 cuts across a beaded orb or rosette, 20 had a press among the first five that put more spans out of tune than it brought in. It wasn't seen without beads.

For a short case, open this link and press "Tune 1". One span reaches its A♭4, but the G3 goes to C4 and the D5 to E♭5, and the button reads "Tune 2".

    #blossom_0-1-245940-48_1.38-2-135636-67_6.51-0-66561-86_0-3-372726-55_3-1-154444-68_0.94-2-184652-72_4-5-131792-55_2-6.51-523505-51_1-4-43270-74_2-5-74828-84_5-3-17945-108_4-6-58115_7-9.85-58115

### For the owner to decide

1. **May a press freeze a large web for ten seconds?** The ticket asks for near two, and README.md admits seven if beads are at odds. They needn't be unrelated notes. A rosette was spun on to about 240 spans and tuned, each span was given a bead for its own note, and one stroke was cut across it. The first press took 9.9 s, and the next 9.2 s, and 77 spans were still out of tune. Choosing a scale took 8 s. Without beads, such webs took about a second.
2. **Should a span count as taken in if it's too high to hear?** README.md lets one rise "if it has to so as to stay taut", and that can be far above C8. Open `#mist_5.32-0-490314_1-0-264670_1-2-562611_0-2-304793-60_2-5.96-160383` and press T. The page says "5 spans were taken in" and "In tune". But the third, which has no bead, has gone from 563 units of silk to 0.4, and sings F♯10. That's 24 kHz, and the page plays nothing above 12. On patterns with a bead on every span, five presses sent a span above 12 kHz after 33 of 465 cuts. With no beads, they did after none of 407.

## 2027-01-08, second review, of 9f6a280

Two bugs, and three questions for the owner. The code is as it was at the review above, so what that found is still open.

**Tried in the built page, in Chromium:** cuts at a hand's speed; emulated touch screens from 320 to 820 px wide; about 6,700 random moves of up to three fingers and the keys, with no panic or stuck gesture; keys in menus and dialogs; Back, Forward and quick Undo through links; links cut short; a blocked storage; and each scale and back on fully beaded patterns. **Tried through the rules,** on about 3,200 webs that were spun, cut, reeled, tidied and tuned at random: of 52,000 threads, each that showed a note sang it. Of 20,000 tries at a step of Reel, three passed over a note, each at the very edge of what the span could hold. Every web came back to its pitches from its link, and after a branch was pulled. Real phones and other browsers weren't tried.

### Bug: a cut passes through moving silk and leaves it whole

**Input.** On a fresh orb, choose Cut, and drag from (610, 20) to (610, 790) in one to three seconds. To see it every time, move to (610, 340) in one jump, hold still for a second, and then move to (610, 790) and let go.

**Right answer.** "Cut 12 spans", and the orb hangs in two pieces, as it does when the pointer gets there in one jump. The stroke starts above all the silk and ends below it, so it crosses every path from one tree to the other. README.md and the page both say that dragging across silk cuts it.

**What it did.** With the pause, it said "Cut 11 spans". One span recoiled through the blade, and still joins the two halves, taut and right across the line of the stroke. At a steady speed with no pause, 18 of 36 strokes left the halves joined by one or two spans. It happens on the rosette too. It wasn't seen on the lyre, or with the arrow keys.

### Bug: on a phone, the controls take three rows, and can cover the lowest branches

**Input.** The ticket's case 7, on a touch screen 390 px wide. In Chromium, turn on touch emulation as well as setting the width.

**Right answer.** "On a screen 390 px wide, the controls take two rows."

**What it did.** They take three, with Tidy, Undo and Redo alone in the last. It's the same at 360 and 375, and there are four at 320. They take two at 390 with a mouse, and at 412 with touch. Another font may move those widths a little. On a short screen the controls then cover the tips of both lowest branches. At 375 × 553, a finger that drags from the left one's tip, at (455, 715), spins nothing. The same happens on a phone's side, at 750 × 342, where the controls take two rows.

### For the owner to decide

1. **Should a look at the oldest earlier web be able to lose it?** README.md says that opening the last entry of a full list pushes it out, but the page gives no warning. With 24 entries and a web of your own that isn't listed, open the last entry, and press Undo to get back to yours. The old web is now neither listed nor saved. Only Redo has it, so a reload loses it for good, though Remove asks before it does as much.
2. **Should Tidy undo a tuning, and silence spans, without saying so?** Loose ends have weight, so the rest of the web moves when they go. After the ticket's cut and one press of Tune, Tidy takes the button from "Take in" to "Tune 48". Cut the orb from (610, 20) to (610, 790) in one jump, tune it and tidy it, and 44 sounding spans become 31. The page says only "The spider ate the loose ends", where a cut or a thread says how many changed pitch or went slack. A span was silenced by 349 of 1,399 tidyings of random webs.
3. **Should a link that's cut short open as another web?** Copy the lyre's link, and drop its last digit. It opens with no warning, and the last string has a tenth of its silk, which leaves three others slack. The page has words for a damaged link, but doesn't notice this one.
