// Wording that several views share.
import ./rules/gait { Gait }
import ./rules/story { Name }

pub table gait_name(gait: Gait) -> Str {
  :settling => "Finding its feet"
  :shuffle  => "Shuffle"
  :waddle   => "Waddle"
  :limp     => "Limp"
  :jig      => "Jig"
  :scramble => "Scramble"
}

pub fn story_name(name: Name) -> Text {
  if name is :gait(gait) { gait_name(gait) } else { "Scramble before the tumble" }
}

pub fn print_of(number: Int, count: Int) -> Text {
  "Print {number.with_commas()} of {count.with_commas()}"
}

pub fn degrees(slope: Int) -> Text { "{slope / 10}.{slope % 10}°" }
