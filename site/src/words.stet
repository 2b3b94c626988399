// Wording that several views share.
import ./rules/gait { Gait }

pub table gait_name(gait: Gait) -> Str {
  :settling => "Finding its feet"
  :shuffle  => "Shuffle"
  :waddle   => "Waddle"
  :limp     => "Limp"
  :jig      => "Jig"
  :scramble => "Scramble"
}

pub fn degrees(slope: Int) -> Text { "{slope / 10}.{slope % 10}°" }
