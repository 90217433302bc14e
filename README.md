# Spider Silk Harp

A web page where you spin silk between two treetops, and play it. Each span takes its pitch from its length and tension, so every thread that you add, pull or cut retunes the others. The page synthesizes all of its sound. It's written in Stet, whose pages are experimental.

    stet run --watch    # serves it at http://127.0.0.1:8080
    stet test           # needs Chromium
    stet prove
    stet release        # writes the site to site/dist

Sound needs https or localhost, and starts at the first click.

## How to play

- **Play.** Sweep the pointer across the silk. Drag a branch to strum its chord and bend it. One finger can pull while another plucks.
- **Spin.** Drag from any branch or thread to another. The new thread shows the note that it will sing, or "may hang slack".
- **Cut.** Drag across the silk, or click it. During a drag, silk that swings into the blade is cut too, even if the hand is still. A click cuts one span. The halves dangle until you tidy them away.
- **Reel.** Press on a span, and drag up to take silk in or down to let it out, a note at a time. It then wears a bead, which remembers that note.
- **Tune** takes in or lets out each taut span until it's on a note of the scale, and never silences one or puts one out of tune. It also takes in slack spans, where it can. Choosing another scale tunes the taut spans in much the same way, and takes nothing in. The four scales are major pentatonic, minor pentatonic, hirajōshi and whole tone.
- **Tidy** eats the loose ends. They have weight, so the rest of the web moves, and the page says how many spans changed pitch and how many went slack, as it does after a cut.
- **Rain** plays the web for you, and **New web** has three patterns and bare branches.

A mouse's drag ends if the window loses the focus, the context menu opens, or the mouse moves with no button down. Cuts that were made stay, as one step, a thread that's being cast is dropped, silk that's being reeled is put back, and a branch is let go.

The help button lists the keys, with which every tool works too. Their pointer goes no further than the trunks' feet and the scene's sides. Your web is kept in the browser, and the link button shares it. If the saved web can't be read, the page says so and opens the orb. A change in one tab shows in the others, where it can be undone too. A friend's web replaces your saved one only once you change it, and undoing that change saves yours again. You can spin up to 240 spans.

## Reeling and beads

A span can *hold* a note of the scale from C2 to C8 if it would rest taut on it, with half a percent of tension to spare, and stretched to no more than twice its silk. A loose span holds none.

- A step goes to the next note that the span can hold, above or below its pitch at rest. A pitch within 8 cents of a note counts as on it. A slack span's first step up goes to the lowest. If there's none, nothing changes, and the page says why.
- Every 30 units up or down from the press is a step, so a drag that goes past the last note has to come back as far before the note changes.
- With the keys, the pointer stays on the span, and each Up or Down is a step. One that's refused doesn't count.
- A whole drag is one step for Undo, and one that returns to where it began changes nothing. Whatever drops a thread that's being cast puts the silk back. While one span is being reeled, other fingers only pluck.
- A click takes a bead off, or gives a taut span one for the scale's nearest note. It's a click if no step was tried, and the pointer never went 30 units from the press in any direction.
- Tune brings a taut span back to its bead's note, unless that would silence a span. Then it takes another note, and keeps its bead. Spans without beads may leave their nearest notes, so that it needn't.
- A press of Tune never takes a span off its bead's note, even to bring another to its own. Choosing a scale may.
- A taut span that's off its bead's note counts as out of tune. A slack one keeps its bead, and goes on to its note once Tune has taken it in.
- In a scale that lacks the bead's note, the nearest note stands in for it, the lower in a tie. The bead still remembers its own.
- A bead goes when its span is tied onto or cut. A thread that's tied to the knot at its end leaves it on. Beads weigh nothing.
- Beads are part of the web, in Undo, saving, links, other tabs and Earlier webs, so a pattern with a bead is your own. A web with no beads has the link that it had before there were any.

## Taking in slack silk

The Tune button and its key first tune the taut spans. Then they try each slack span that isn't loose, in turn.

- A span goes to the lowest note that it can hold, as at Reel's first step, but gains no bead. It's then tuned like any taut span, so it goes on to its bead's note, or rises if it has to so as to stay taut.
- Taking in pulls on the spans that were sounding. They go back to the notes that Tune gave them, unless a span would then be slack on its note, or the press runs out of time. Then they take other notes of the scale. A span stays slack if taking it in would silence another, or take one off its bead's note.
- A press brings no span above 12 kHz, which the page doesn't play. A span whose nearest note is higher takes the highest below that, and one whose bead's note is higher is tuned as if it had no bead, and goes on counting as out of tune. A span that was that high already may stay there. If no such notes are found for the spans that were to be taken in, that press takes none in. Choosing a scale has no such limit.
- The page says how many spans were taken in, and how many stayed slack, and leaves out a count of none. One that comes taut by another's pull counts as taken in. Loose spans are in neither count.
- The button's number counts the taut spans that are out of tune. If there are none, and there's a slack span that isn't loose, it reads "Take in", even if a press has just left that span slack.
- A press is one step for Undo, and one that changes nothing is no step. Nor is one that would move no pitch audibly, and bring no span into tune.
- A press needn't find every span that it could take in, and another may find more. On a cut orb or rosette it takes under two seconds. To stay near that on a larger web it stops early, and the next press goes on from there. Its time is reckoned from the work that it has done, so a slow machine takes longer, and finds no fewer.

## Earlier webs

When your own web is replaced, it goes to the front of **Earlier webs**, which is under New web. Three things replace it: New web, a change to a link's web, and opening an earlier web. Changing your own web lists nothing, and nor do Undo, Redo or listening to a link.

- A web with no silk isn't listed, and nor is a pattern that's just as New web makes it. Two webs with the same link are one entry, which moves to the front.
- The list holds 24, and a 25th drops the last. All tabs share it.
- Choosing an entry makes it your own web, as a step that can be undone. The entry stays where it is, and later changes don't alter it. The exception is the last entry of a full list, which the web that it replaces pushes out like any other. Keeping it would cost a newer web its place.
- An entry can be removed, once you confirm.
- If the browser can't store an entry, the page says so and plays on, but that web stays the saved one. Each later change tries again, and so does removing an entry. Until one succeeds, a reload loses what you've made since.
- An entry that can't be read isn't shown, and doesn't count toward the 24.

## The rules

These are proved of the functions that are named, whenever they return. Three things are only tested for all of them: that they do return, that a gesture makes the right call, and what the page then draws or says. "At rest" means where the page works out that the web will stop. Once the web on the screen is still and left alone, the page puts it exactly there, which is only tested too.

- **Tying onto a thread replaces that span with exactly two.** They meet the new thread in a new knot, and share the old span's silk, but not its bead. Every other span keeps its ends, silk and bead, and nothing else is added (`Harp.spin`).
- **A thread is refused only for these reasons, and always for them:** an end is on nothing, it's too short, both ends are on one branch or one span, or the web would have too many spans. A refused one changes nothing (`Harp.spin`). Working out where an end is and what it's on is only tested, as are the limits of 30 units and 240 spans.
- **A slack span never sounds a pitch.** The list of tones to play leaves out every slack span, and so any whose ends are no further apart than its silk is long. It has every taut span that's ringing, at its present pitch (`Ringing.tones`). The speaker gets that list or silence (`session.sound`, whose proof relies on Stet's experimental model of a page). That the list follows the web as it moves on the screen is only tested.
- **After a cut, silk with no path to a branch falls away, and all the rest stays attached.** The cut span's halves have no bead, and each span that fell gets a falling shape (`Harp.cut`). No web ever holds silk without such a path, even one that's read from a link (`Web`).
- **A span counts as loose exactly when it leads only to cut ends,** after any change. Every knot of the web has a position, and no other knot does (`Harp`).
- **Tidying takes all the loose spans, and no others.** The rest keep their ends and their silk, and none is left loose (`Harp.tidy`).
- **Waiting or pulling a branch changes no span's ends or silk** (`Harp.advance`).
- **Tuning and taking in change only how much silk the spans have.** No span is added, removed or tied to something else, and no bead changes (`Harp.tune`, `taking_in.press`). Which notes the spans end up on is only tested.
- **Choosing a scale takes nothing in.** What's proved is that it never runs the Tune button's press (`session.choose_scale`). That its own tuning takes nothing in is only tested.
- **The counts after a press are right.** Of the spans that were slack but not loose, those that are now taut count as taken in, and the rest as having stayed slack (`taking_in.tally`). The counting is proved. That it's done on the web at rest, before and after, is only tested.
- **Reeling changes only that span's silk and bead,** however far it's turned. Turning back to the start gives exactly the web that it began with (`Reel`). A loose span takes no step (`reeling.step`).
- **Putting a bead on or taking it off changes nothing else** (`Harp.set_bead`). A click takes off a bead that's there, and otherwise puts one on if the span is taut (`reeling.bead_after_click`). Which note it's for is only tested.
- **The note that stands in for a bead's is the scale's nearest,** and the lower in a tie (`Scale.stand_in`).
- **Moving a mouse with no button down never cuts, pulls a branch or takes a step of Reel** (`hands.move`). Reading its buttons from the browser, and ending a drag at the context menu, are only tested.
- **An earlier web is erased only by Remove, or to make room for another.** Undo and Redo don't touch the list (`session.go_back`, `go_forward`). Nothing makes room until the new entry is stored (`earlier.add`). Then only the oldest are picked to go, and only those beyond 24 (`earlier.pushed_out`). Reading the list from the browser, erasing just those that were picked, and that Remove asks first, are only tested.
- **A web that's sent to Earlier webs is stored, or kept to try again** (`earlier.add_all`). That each replaced web is sent there is only tested.

These rules are checked on every call. The page works out where the web would rest, and drops a change that breaks the rule. What's proved is that nothing gets past that check.

- **Tuning never silences a span that was sounding,** once the web has settled (`Harp.tune`, `taking_in.press`).
- **A press of Tune leaves every span in tune that was in tune,** once the web has settled (`taking_in.press`). One with no bead may move to another note of the scale. That a press still tunes what it safely can is only tested.
- **A press brings no span above 12 kHz,** unless it was that high already (`taking_in.press`).
- **A span that taking in leaves slack keeps its silk** (`taking_in.take_in`).
- **A reeled span sings its bead's note,** to within 8 cents, and that's a note that it can hold (`reeling.step`).

These are only tested.

- **A stroke between the trees parts them,** at any speed, if it starts above all the silk, ends below it and crosses no branch. "Below" means below where the silk hangs when the stroke ends, since what has sagged out of the blade's way isn't cut. Drawn strokes with pauses and turns are tried on each pattern.
- **A note that's shown on a new thread is the note that it sings,** once the web is at rest. One that's going to hang slack shows "may hang slack", and can still be spun. A thread that turns out to sing shows those words only if an end is on silk that's slack at rest, or if its own tension will be within half a percent of going slack. The page finds out by trying the thread on a copy of the web.
- **A step goes to the next note that the span can hold,** and is refused only if there's none. Drawn webs are compared with trying every note.
- **A step on the orb takes under a tenth of a second.** `stet test --scripts` times the built page's code, without the painting. A step takes about 0.01 s, a slack span's first about 0.03 s, and that on a 240-span web about 0.08 s.
- **Tune puts each taut span on its bead's note, or else its nearest,** unless another is needed to keep it or another span taut, with half a percent of tension to spare, or a press has to keep it below 12 kHz or another span on its bead's note. A span that's within half a percent of sounding is kept taut too, where it can be. Tune looks for other notes among those of the span and its neighbors, and gives up after about 200 tries, which may take a second or two. So it can miss a tuning that exists, as it does in about one random web in 7,000 with no beads. In the same way it can miss one that would keep a barely taut span on its bead's note. It then tunes the spans that it safely can, says how many stayed out of tune, and the button goes on counting those. Tuning may also pull a slack span taut, which then gets a note too. If it finds no way to keep the beads' notes, it starts again from the nearest notes, and then brings back each bead that it safely can. That's slow if many beads are at odds: choosing a scale for 240 that were given unrelated notes took up to a minute. A press stops bringing them back after about a second, or seven on 240 spans, and so leaves more of them out of tune.
- **A slack span is taken in to the note of Reel's first step.** Drawn webs with one slack span are compared with reeling it and tuning. After a cut down the orb from (820, 20) to (820, 680), one press takes in 21 of the 23.
- **The page's counts come true.** Drawn webs and cut patterns are left to move from where they were, and counted once they're still. Taking in leaves no span within a quarter of a percent of the edge of slack, unless it was there already. One that's stuck there may be counted either way.
- **What the page says after Tidy is true once the web is at rest.** Each kind of change is made to one delicate web, and its counts are compared with the links before and after.
- **A press on a cut orb or rosette takes under two seconds.** `stet test --scripts` times the built page's code. It takes about 0.25 s after that cut, and under a second on a halved orb, rosette or 240-span web. On a large web whose taut spans are hard to tune, it takes as long as their search does.
- Finding the span or branch that a pointer means, where along a span a tie or a cut falls, and all that's drawn or said.
- That a thread lands where it was last shown, even if a finger slips as it lifts.
- That the speaker is kept up to date, plays its tones at their pitch, and stops a withdrawn one within 80 ms. It plays only the 32 loudest, and none above 12 kHz.
- That knots settle where their pulls balance, and the formulas for tension and pitch.
- That tremors weaken at each knot, and don't pass through a branch or a loose end.
- That a replaced web is listed or stays the saved one, and that an earlier web comes back with exactly its spans, silk and scale. Drawn runs of two tabs are compared with a plain list.
- That a full list of 240-span webs opens within a second, and that a web outlasts a storage that's really full. `stet test --scripts` tries those on the built page.
- That no control covers the tip of a side branch, and that the controls take two rows at most from 360 px up, with buttons of at least 44 px for a finger. About a hundred sizes are tried, with a mouse and with emulated touch. The words above the controls may lie over a tip, but let a touch through.
- Counting a drag's steps, telling a click from a drag, and putting the silk back when a reel is dropped.
- Rain, undo, saving, links and several tabs, with and without beads. Every page test also checks, after each event, that the web to be saved is the one on the screen, unless a cut is under way. While a span is being reeled, the screen is compared with the reel's web.

To find where a web will rest, the page follows its motion for up to two minutes. A web that's still moving after that may drift off its notes, and jumps back once it stops. The page also takes a knot that's barely creeping to be at rest, which left a tuned span 9 cents off in one of 100,000 random webs.

The connection to the browser's audio, which adds an echo and a limiter, has no test of its output. It has been measured by hand in Chromium, and no other browser has been tried.

## Limits

- A press of Tune on a large web full of beads can take ten seconds.
- A link that has lost its end may open as another web.
- A tab whose save has failed can miss another tab's newer web, and later save over it.

## Where the brief was silent

- A cut makes two halves. Each stays if it has a path to a branch, as the rule asks.
- A span also counts as slack if it's stretched by less than about half a percent, or leads only to a cut end. A hanging loop isn't loose, and nor is the thread that it hangs by. A note's echo may outlast the span's tension.
- Branches and trunks give a little, so even threads that share no knot retune each other.
- Threads that only cross aren't tied.
- No pitch is rounded on its way to the speaker. A web is in tune only because its silk is the right length.

## The code

In site/src, rules/ has the web, its physics, its pitches, the blade, reeling and taking in, with no vars or views. session.stet holds the page's state, keeping.stet and earlier.stet store it, hands.stet turns pointers into changes to it, views/ draws it, and audio/ sounds it. The two functions in rules/physics.stet that look ahead run as Wasm. rules/piece.stet describes a link's text.

The page uses Stet's look, icons, dialog, menus, tooltips, toasts, shortcuts and extra/undo. It has no use for the other parts. Earlier webs is a grid of pictures and not a table, and uses `Storage` directly, since `storage.records` can't say that an entry is stored before the web is saved over.
