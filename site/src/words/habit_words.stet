// How the page describes a learner's habits.
import ../rules/habits { Tally, Tendency }

pub table tendency_title(tendency: Tendency) -> Str {
  :unknown          => "Too early to tell"
  :steady           => "Steady hand"
  :chases_noise     => "Chases noise"
  :overlooks_slow   => "Overlooks slow changes"
  :both             => "Chases noise, overlooks slow changes"
  :overlooks_spikes => "Overlooks spikes"
}

pub table advice(tendency: Tendency) -> Str {
  :unknown          => "Finish a few more charts, some with signals and some without, and a pattern will show."
  :steady           => "You stop for signals and leave scatter alone. The drill now starts its signals subtler, and brings more near misses."
  :chases_noise     => "You often stop before any rule is met. Count the points before you reach for the button. The drill is bringing you more near misses."
  :overlooks_slow   => "Patterns that build over several points get past you. After each point, look back along the chart. The drill is bringing you more of them."
  :both             => "You stop when no rule is met, and carry on when one is. Try switching off all but two rules until those come easily."
  :overlooks_spikes => "Single points beyond a limit get past you. Check each new point against the lines first. The drill is bringing you more signals."
}

pub fn tally_text(tally: Tally) -> Text { "{tally.wrong} of {tally.out_of}" }

pub fn lateness_text(tenths: Int?) -> Text {
  if tenths is some(mean) { "{mean / 10}.{mean % 10}" } else { "–" }
}
