# Spider Silk Harp

Spider Silk Harp is a web page where you spin silk between two treetops, and play it. Each span of silk takes its pitch from its length and tension, so every thread that you add, pull or cut retunes the others. It's a toy for the curious, and the page synthesizes all of its sound.

## Try it

The page is written in Stet, whose pages are experimental. This serves it:

    stet run --watch

1. Open <http://127.0.0.1:8080/#moonrise_2.100-7.100-542420>. The link holds a web of one thread.
2. Click the sky to start the sound, which needs https or localhost. Sweep the pointer down across the thread. It sings, and the page shows "D3".
3. Choose **Spin**, and drag from the middle of the thread to the tip of the lowest branch on the left. The page says "The new thread sings G3."
4. That pulled both halves of the first thread out of tune, so press **Tune 2**. The page says "Tuned to Moonrise. 2 spans changed pitch.", and the button reads "In tune".

Now try **Rain**, which plays the web for you, and **New web**, which has three patterns and bare branches. The help button lists the keys, with which every tool works too.

## The rules

A rule in **bold** is proved, within the scope that's given [below](#what-is-proved-and-what-is-only-tested). All the others are only tested.

### Silk and sound

- A *span* is the silk between two knots or branches. Threads that only cross aren't tied.
- Knots settle where their pulls balance. Branches and trunks give a little, so even threads that share no knot retune each other.
- A span is *slack* if it's stretched by less than about half a percent, or is loose. **A span is *loose* exactly when it leads only to cut ends,** so a hanging loop isn't, and nor is the thread that it hangs by.
- **A slack span never sounds a pitch.** A taut one's pitch is never rounded, so a web is in tune only because its silk is the right length.
- The speaker plays the 32 loudest tones, and none above 12 kHz. A tone that's withdrawn stops within 80 ms, though its echo may last longer.
- After a change, the page says how many other spans changed pitch or went slack, and leaves out a count of none. It counts them *at rest*, which is where it works out that the web will stop. Once the web on the screen is still and left alone, the page puts it exactly there.

### Play

- Sweep the pointer across the silk to pluck it. A tremor passes to the neighbors, weakens at each knot, and doesn't pass through a branch or a loose end.
- Drag a branch to strum its chord and bend it. One finger can pull while another plucks. **Pulling a branch or waiting changes no span's ends or silk.**

### Spin

- Drag from any branch or thread to another. The thread lands where it was last shown, even if a finger slips as it lifts.
- **Tying onto a thread replaces that span with exactly two, which meet the new thread in a new knot, and share the old span's silk but not its bead. Every other span keeps its ends, silk and bead.**
- **A thread is refused, and changes nothing, exactly when an end is on nothing, it's too short, both ends are on one branch or one span, or the web would have too many spans.** A thread has to be 30 units long, in a scene that's 1,200 wide, and you can spin up to 240 spans.
- On its way, a thread shows the note that it will sing at rest, or "may hang slack", and can be spun either way. One that turns out to sing shows those words only if an end is on silk that's slack at rest, or if its tension will be within half a percent of going slack.

### Cut and Tidy

- Drag across the silk to cut it, or click to cut one span. During a drag, silk that swings into the blade is cut too, even if the hand is still. A stroke doesn't cut its own halves again.
- **A cut makes two halves, which have no bead. Silk with no path to a branch then falls away, and all the rest stays attached.**
- At any speed, a stroke parts the trees if it starts above all the silk, crosses no branch, and ends below where the silk then hangs.
- **Tidy takes all the loose spans and leaves none, and the rest keep their ends and silk.** Loose ends have weight, so the rest of the web moves, and some of it may go slack.

### Reel and beads

A span can *hold* a note of the scale from C2 to C8 if it would rest taut on it, with half a percent of tension to spare, and stretched to no more than twice its silk. A pitch within 8 cents of a note counts as on it.

- Press on a span, and drag up to take silk in or down to let it out. Every 30 units up or down from the press is a step, so a drag that goes past the last note has to come back as far. With the keys, the pointer stays on the span, each Up or Down is a step, and one that's refused doesn't count.
- A step goes to the next note that the span can hold, above or below its pitch at rest. A slack span's first step up goes to the lowest. If there's none, nothing changes, and the page says why. **A loose span takes no step.**
- **A reeled span wears a bead, and sings the bead's note, which is one that it can hold. Only that span's silk and bead change, and turning back to the start gives exactly the web that there was.**
- While one span is being reeled, other fingers only pluck.
- **A click takes a bead off, or else puts one on a taut span, and changes nothing else.** That bead is for the scale's nearest note. It's a click if no step was tried, and the pointer never went 30 units from the press in any direction.
- **In a scale that lacks a bead's note, the nearest note stands in for it, and the lower in a tie.** The bead still remembers its own.
- Beads weigh nothing, and are part of the web wherever it's saved, shared or undone.

### Tune and the scales

The scales are Moonrise (major pentatonic), Midnight (minor pentatonic), Blossom (hirajōshi) and Mist (whole tone). A taut span is *in tune* if it's on its bead's note, or has no bead and is on a note of the scale. The Tune button counts the taut spans that aren't. If there are none, but a span is slack and not loose, it reads "Take in", even if a press has just left that span slack.

Choosing a scale and pressing Tune both tune the taut spans:

- **Only the silk changes, and no span that sounded at rest is silenced.** One that's within half a percent of sounding is kept taut too, where it can be.
- Each span goes to its bead's note, or else to its nearest. It takes another note if that's needed to keep it or another span taut, with half a percent of tension to spare. Spans without beads give way to those that have them.
- A slack span that's pulled taut gets a note too.
- If no note is found for some spans, the rest are still tuned, and the page says how many stayed out of tune.

A press also keeps within these bounds, which choosing a scale doesn't:

- **Every span that was in tune stays in tune,** so none leaves its bead's note, even to bring another to its own. One with no bead may move to another note of the scale.
- **No span goes above 12 kHz, unless it was that high already.** A span whose nearest note is higher takes the highest below that. One whose bead's note is higher is tuned as if it had no bead, and goes on counting as out of tune.

Only a press then *takes in* slack spans, by trying each one that isn't loose in turn:

- A span goes to the lowest note that it can hold, but gains no bead. It's then tuned like any taut span, so it goes on to its bead's note, or rises if it has to so as to stay taut.
- That pulls on the spans that were sounding. They go back to the notes that the press gave them, unless a span would then be slack or the press runs out of time. Then they take other notes of the scale.
- A span stays slack if taking it in would break a rule above. **One that taking in leaves slack keeps its silk.** No span is left within a quarter of a percent of the edge of slack, unless it was there already.
- **Of the spans that were slack but not loose, those that are now taut are counted as taken in, and the rest as having stayed slack.** The page gives each count, unless it's none.
- On a large web a press stops early, and the next goes on from there.

### Undo and interrupted drags

- Undo goes back 100 steps. A whole stroke, a whole drag of Reel and a press of Tune are one step each. What changes nothing is no step, and nor is a press that would move no pitch audibly and bring no span into tune.
- Escape or a change of tool ends any drag. A mouse's also ends if the window loses the focus, the context menu opens, or it moves with no button down, and **such a move never cuts, pulls a branch or takes a step of Reel.**
- When a drag ends in one of those ways, its cuts stay, a thread that's being cast is dropped, silk that's being reeled is put back, and a branch is let go.

### Saving and links

- Your web is kept in the browser. If it can't be read, the page says so and opens the orb.
- A change in one tab shows in the others, where it can be undone too.
- The link button copies a link to the web, or puts it in the address bar if the browser refuses. **No link can make silk that has no path to a branch.**
- A link's web replaces your saved one only once you change it, and undoing that change saves yours again.

### Earlier webs

When your own web is replaced, it goes to the front of *Earlier webs*, which is under New web and is shared by all tabs. Just three things replace it: New web, a change to a link's web, and opening an earlier web.

- A web with no silk isn't listed, and nor is a pattern that's just as New web makes it, with no bead. Two webs with the same link are one entry, which moves to the front.
- Choosing an entry makes it your own web, with exactly its spans, silk and scale, as a step that can be undone. The entry stays where it is, and later changes don't alter it.
- **An entry is erased only by Remove, or to make room for one that has been stored. Only the oldest are picked to go, and only once there are more than 24. Undo and Redo don't touch the list.** Remove asks first. The oldest goes even if it's the one that you're opening.
- **If the browser can't store an entry, it's kept to try again.** The page says so and plays on, and that web stays the saved one. Each later change tries again, and so does removing an entry. Until one succeeds, a reload loses what you've made since.
- An entry that can't be read isn't shown, and doesn't count toward the 24.

### Screens

- No control covers the tip of a side branch. The words above the controls may, but they let a touch through.
- From 360 px wide, the controls take two rows at most. On a touch screen, buttons are at least 44 px.
- The keys' pointer goes no further than the trunks' feet and the scene's sides.

## What is proved, and what is only tested

The bold rules are proved of the functions that are named here, for every call that returns. That they do return, that a gesture makes the right call, and what the page then draws or says are only tested.

- `Ringing.tones` is proved to list no slack span, and every taut one that's ringing, at its present pitch. `sound.play` is proved to give the speaker just those tones, or none. That they follow the web on the screen is only tested, as are the physics and the formula for pitch.
- Every `Harp` is proved to know its loose spans and where just its knots are, and every `Web` to hold only silk that has a path to a branch. Waiting and pulling are proved of `Harp.advance`.
- Tying and refusing are proved of `Harp.spin`. Working out where an end is and what it's on is only tested, as are the two limits.
- Cutting and tidying are proved of `Harp.cut` and `Harp.tidy`. Which silk the blade meets is only tested.
- Reeling is proved of `Reel` and `reeling.step`, and beads of `reeling.bead_after_click`, `Harp.set_bead` and `Scale.stand_in`. That a step goes to the *next* note, and which note a click's bead is for, are only tested.
- Tuning is proved of `tuning.tune`, `taking_in.press` and `taking_in.take_in`. Which notes the spans end up on, telling whether a span is in tune, and that a press tunes and takes in what it can are only tested. Choosing a scale is proved never to run a press (`tune.choose_scale`), but that its own tuning takes nothing in is only tested.
- A press's counting is proved of `taking_in.tally`. That it's done on the web at rest, before and after, is only tested.
- The rule for a mouse with no button down is proved of `hands.move`. Reading its buttons from the browser is only tested.
- The rules for Earlier webs are proved of `earlier.add`, `add_all` and `pushed_out`, and of `session.go_back` and `go_forward`. That each replaced web is sent there, reading the list from the browser, and erasing just the entries that were picked are only tested.

Five of those rules are *checked on every call*: that tuning silences no span, a press's two bounds, that a span that's left slack keeps its silk, and that a reeled span sings its bead's note. The page works out where the web would rest, and drops a change that breaks one. What's proved is that nothing gets past that check. The proofs about the speaker, the mouse, choosing a scale and Earlier webs rely on Stet's experimental model of a page.

The connection to the browser's audio, which adds an echo and a limiter, is neither proved nor tested. It has been measured by hand.

## Known limits

- A press of Tune on a large web full of beads can take ten seconds, and may leave some of them for the next press. Choosing a scale for 240 beads with unrelated notes can take a minute.
- Tune can miss a tuning that exists, or one that would keep a barely taut span on its bead's note.
- A press can miss spans that it could take in, and another may find more. If it finds no notes within its bounds for those that it meant to take in, it takes none in.
- A span that's stuck on the very edge of slack may be counted as either taut or slack.
- The page looks two minutes ahead to find where a web will rest. One that's still moving after that may drift off its notes, and jumps back once it stops. A knot that's barely creeping counts as at rest, which very rarely leaves a tuned span just out of tune.
- A link that has lost its end may open as another web.
- A tab whose save has failed can miss another tab's newer web, and later save over it.
- Only Chromium has been tried, and touch only in emulation.

## For the next programmer

    stet test              # needs Chromium
    stet test --scripts    # also tries and times the built page
    stet prove
    stet release           # writes the site to site/dist

The code is in site/src, and each file's tests lie beside it.

| Where | What it has |
|-|-|
| rules/ | The web, its physics and pitches, and each tool's rules, with no vars or views. piece.stet describes a link's text. |
| rules/tuning.stet, tuning/, taking_in.stet | The rounds of a tuning, the choosing of notes, and a press of Tune |
| hands.stet, commands.stet | What pointers, buttons and keys ask for |
| tools/ | Each tool's work on the page, which ends in `session.finish_change` |
| session.stet, version.stet | The web at rest, Undo, and visits to links |
| keeping.stet, earlier.stet | The browser's storage and the address |
| scene.stet, views/ | The web as it moves, and its drawing |
| sound.stet, audio/ | What's ringing, and its synthesis |

**Tests.** helpers.tests drives the page. In rules/, webs.tests names the shared webs, and moves.tests draws random ones, which are compared with slow models. Keep those models and the spec functions apart from the code that they check. After each event, every page test also checks that the screen has the web that's to be saved, unless a cut or a reel is under way.

**Speed.** The two functions in rules/physics.stet that look ahead run as Wasm. test/built_page.mjs expects a step of Reel on the orb to take under a tenth of a second, a press on a cut orb or rosette under two seconds, and a full list of 240-span webs to open within one. They take about 0.01 s, 0.5 s and 0.1 s.

**The search for notes** tries those of a weak span and its neighbors, and gives up after about 200 tries, so it misses a tuning in about one random web in 7,000 with no beads. If it can't keep the beads' notes, it starts again from the nearest notes, and then brings back each bead that it can. A press stops that after about a second, or seven on 240 spans. It reckons its time from the work that it has done, so a slow machine takes longer and finds the same notes.

**Stet's parts.** The page uses Stet's look, icons, dialog, menus, tooltips, toasts, shortcuts and extra/undo, and has no use for the others. Earlier webs is a grid of pictures and not a table. It uses `Storage` directly, since `storage.records` can't say that an entry is stored before the web is saved over.
