// Says in words what a change did to the web.
import ./harp { Harp, Refusal }
import ./notes { Scale }
import ./reeling { Snag }
import ./taking_in

pub table refused(refusal: Refusal) -> Str {
  :nothing_there => "Silk needs a branch or a thread at each end."
  :too_short     => "Drag further, to another branch or thread."
  :same_branch   => "Cast it across to a different branch."
  :already_spun  => "There's silk there already."
  :too_many      => "The spider is out of silk. Cut some away, and tidy up."
}

pub table snagged(snag: Snag) -> Str {
  :loose         => "That span is loose, so it can't hold a note."
  :already_slack => "That span is slack already. Reel it up to take it in."
  :none_higher   => "That span can't be reeled any higher, since the notes end at C8."
  :none_lower    => "That span can't be reeled any lower, since the notes end at C2."
  :too_slack     => "That span can't be reeled that way, since it would hang slack."
  :too_tight     => "That span can't be reeled that way, since it would stretch to over twice its silk."
  :unsteady      => "That span can't be reeled that way, since it wouldn't settle on the note."
}

// In each of these, `before` and `after` are the harp at rest.
pub fn spun(before: Harp, after: Harp, thread: Int) -> Text {
  "The new thread {outcome(after, thread)}.{effects(before, after)}"
}

pub fn turned(after: Harp, span: Int) -> Text { "The span {outcome(after, span)}." }

pub fn reeled(before: Harp, after: Harp, span: Int) -> Text {
  turned(after, span) + effects(before, after, besides: span)
}

pub fn clicked(before: Harp, after: Harp, span: Int) -> Text {
  if after.web.spans[span].bead is some(note) {
    "The span has a bead for {notes.name_of_note(note)}."
  } else if before.web.spans[span].bead is not none {
    "The bead is off."
  } else {
    "A slack span has no note for a bead to keep."
  }
}

pub fn cut(before: Harp, after: Harp, cuts: Int, fallen: Int) -> Text {
  "Cut {cuts.with_noun("span", "spans")}.{effects(before, after)}{sentence(fallen, "fell away")}"
}

pub fn tidied(before: Harp, after: Harp) -> Text {
  "The spider ate the loose ends.{effects(before, after)}"
}

pub fn tuned(before: Harp, after: Harp, scale: Scale) -> Text {
  untuned = after.out_of_tune(scale)
  "Tuned to {scale.label}.{effects(before, after)}{sentence(untuned, "stayed out of tune")}"
}

pub fn pressed(before: Harp, after: Harp, scale: Scale) -> Text {
  count = taking_in.tally(before, after)
  tuned(before, after, scale)
    + sentence(count.taken_in, if count.taken_in == 1 { "was taken in" } else { "were taken in" })
    + sentence(count.stayed_slack, "stayed slack")
}

fn outcome(harp: Harp, span: Int) -> Text {
  if harp.pitch(span) is some(hertz) { "sings {notes.name_of(hertz)}" } else { "hangs slack" }
}

// A span that was divided or has fallen isn't counted, since it's no longer there to compare.
fn effects(before: Harp, after: Harp, besides: Int? = none) -> Text {
  var retuned = 0, slackened = 0
  for id, hertz in before.pitches() {
    if besides == id { continue }
    if after.pitch(id) is some(now) {
      if not notes.sound_alike(hertz, now) { retuned += 1 }
    } else if after.web.spans.has(id) {
      slackened += 1
    }
  }

  sentence(retuned, "changed pitch") + sentence(slackened, "went slack")
}

fn sentence(spans: Int, happened: Str) -> Text {
  if spans == 0 { "" } else { " {spans.with_noun("span", "spans")} {happened}." }
}
