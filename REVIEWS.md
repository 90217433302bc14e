# Reviews

## 2027-01-08, of 4f2e198

One bug, and two questions for the owner.

**Tried in the built page, in Chromium:** the ticket's links and its cut; odd links; T during a cut and during a reel; Undo, Redo and reloading; three tabs, one on a friend's link; getting a replaced web back, a full list and a full storage; a tie, a fall and a mouse whose release is lost; and the sound itself, which is silence for a slack span and 220 Hz for A3. **Tried through the rules:** about 120,000 presses of Tune on random webs of up to 300 spans, with and without beads. Each was compared with the web as it came to rest from where it was, and as it's read back from its link. No count was wrong. The slowest presses found on a cut orb or rosette took under a second in the page. Touch and other browsers weren't tried.

### Bug: Tune takes spans off their beads' notes, and leaves the web more out of tune

**Input.** Choose New web, then Rosette, in Moonrise. With Reel, click each of the 72 spans to give it a bead. Cut from (580, 20) to (380, 680), and press T twice. The button reads "Tune 3". Press it.

**Right answer.** The spans that are on their beads' notes stay there, and if none of the three can be mended, the web is left as it is. README.md says that Tune gives a beaded span another note only if its bead's "would silence a span". Here they're already on those notes, and no span is within 1% of going slack. A search that finds nothing better shouldn't make things worse.

**What it did.** Two spans that sang their beads' G5 went to A5. No span came into tune, and none was taken in. The page said "5 spans stayed out of tune", though two of those had been in tune, and the button read "Tune 5". Further presses don't bring them back, but Undo does.

On the orb, with a bead on every span and a cut from (680, 20) to (800, 680), four presses leave the button at 3, 4, 5 and 6. Only the last takes nothing in, and it moves a span from its bead's A5 to C6. Of 465 cuts across a beaded orb or rosette, 20 had a press among the first five that put more spans out of tune than it brought in. It wasn't seen without beads.

For a short case, open this link and press "Tune 1". One span reaches its A♭4, but the G3 goes to C4 and the D5 to E♭5, and the button reads "Tune 2".

    #blossom_0-1-245940-48_1.38-2-135636-67_6.51-0-66561-86_0-3-372726-55_3-1-154444-68_0.94-2-184652-72_4-5-131792-55_2-6.51-523505-51_1-4-43270-74_2-5-74828-84_5-3-17945-108_4-6-58115_7-9.85-58115

### For the owner to decide

1. **May a press freeze a large web for ten seconds?** The ticket asks for near two, and README.md admits seven if beads are at odds. They needn't be unrelated notes. A rosette was spun on to about 240 spans and tuned, each span was given a bead for its own note, and one stroke was cut across it. The first press took 9.9 s, and the next 9.2 s, and 77 spans were still out of tune. Choosing a scale took 8 s. Without beads, such webs took about a second.
2. **Should a span count as taken in if it's too high to hear?** README.md lets one rise "if it has to so as to stay taut", and that can be far above C8. Open `#mist_5.32-0-490314_1-0-264670_1-2-562611_0-2-304793-60_2-5.96-160383` and press T. The page says "5 spans were taken in" and "In tune". But the third, which has no bead, has gone from 563 units of silk to 0.4, and sings F♯10. That's 24 kHz, and the page plays nothing above 12. On patterns with a bead on every span, five presses sent a span above 12 kHz after 33 of 465 cuts. With no beads, they did after none of 407.
