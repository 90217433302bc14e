import ../helpers { read }
import ../webs

// Each thread sounds about 34 Hz, and would be slack on its nearest note, which is C1.
test "spans that are barely taut are all raised at one try" {
  harp = read(webs.repeated("moonrise_2.100-7.100-591450", 3))
  expect harp.pitches().size == 3 and harp.pitches().all((_, hertz) => hertz < 34.6)
  var effort = Effort {}
  goals = notes_for_all(harp, :moonrise, edit effort)
  expect goals?.values().map(notes.name_of) == ["D1", "D1", "D1"]
}
