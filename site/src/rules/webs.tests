// The links of the webs that several tests use. piece.stet says how to read one.
import ./notes { Scale }

// One span through (600, 288), which sings D3.
pub const bridge = "moonrise_2.100-7.100-542420"

// The bridge with a stem from its middle down to (455, 715). Its two arms are out of tune.
pub const fork = "moonrise_2.100-0-270743_0-7.100-271677_0-4.100-355042"

// Two loose halves.
pub const cut_bridge = "moonrise_2.100-0-252699_1-7.100-257018"

// One taut span, in another scale than the page opens in.
pub const from_a_friend = "mist_2.100-7.100-540000"

pub const one_slack = "moonrise_2.100-7.100-900000"

// Two slack spans, end to end. Only taking in the second can make them taut.
pub const slack_pair = "moonrise_2.100-0-100000_0-7.100-900000"

// Its ends are 59 units apart, so it would be slack below 340 Hz. E4 is 330 Hz.
pub const short_slack = "moonrise_1.100-1.86-900000"

// Three spans that aren't loose, but that nothing can make taut.
pub const hanging_loop = "moonrise_2.100-0-100000_0-1-50000_0-1-60000"

// Five slack spans. The third comes taut only once it has shrunk to a speck.
pub const shrinks_to_a_speck =
  "mist_5.32-0-490314_1-0-264670_1-2-562611_0-2-304793-60_2-5.96-160383"

// One of its eleven beads asks for a note that would take two other spans off theirs.
pub const beads_at_odds = "blossom_0-1-245940-48_1.38-2-135636-67_6.51-0-66561-86_0-3-372726-55_3-1-154444-68_0.94-2-184652-72_4-5-131792-55_2-6.51-523505-51_1-4-43270-74_2-5-74828-84_5-3-17945-108_4-6-58115_7-9.85-58115"

pub fn in_scale(scale: Scale, web: Str) -> Text { "{scale.name}_{web.cut('_').1 else ""}" }

// So many of a web that has no knots, one on top of another.
pub fn repeated(web: Str, times: Size) -> Text {
  (scale, spans) = web.cut('_')
  scale + "_{spans else ""}".repeat(times)
}

// Spans to add to a link, which dangle from its knot 0 and weigh that down.
pub fn rope(spans: Size, silk: Int) -> Text {
  List.filled_by(spans, i => "_{i}-{i + 1}-{silk}").join("")
}

// A stub with no silk is held by a thread that's too light to sound, so no note can tighten it. The
// stub is on the edge of slack when that thread has about 223,249 of silk. The other tree has an
// ordinary thread.
pub fn stuck_stub(silk: Int) -> Text { "mist_2.100-0-0_0-3.100-{silk}_6.100-7.100-210000" }

// Only the last span can be taken in, and each of the hanging loops before it is slow to rule out.
pub fn loops_and_one_slack(count: Size) -> Text {
  loops = List.filled_by(count, i => {
    (top, bottom) = (2 * i, 2 * i + 1)
    "_1.{20 + i}-{top}-100000_{top}-{bottom}-50000_{top}-{bottom}-60000"
  })

  "moonrise{loops.join("")}_6.100-7.100-900000"
}
