// The prints in the clay.
import ./setup { Leg }

// `at` is in millimeters down the ramp, and `stride` is how far that is from the print before.
pub data Print { key number: Int, leg: Leg, at: Int, stride: Int }

// Prints are numbered from 1. Each is by the other foot, and further down the ramp than the last.
pub type Trackway { pub readonly prints: List<Print> }
  claim every i in 0..@prints.size { @prints[i].number == i + 1 and @prints[i].stride > 0 }
  claim every i in 1..@prints.size {
    @prints[i].leg != @prints[i - 1].leg and @prints[i].at == @prints[i - 1].at + @prints[i].stride
  }
  // The toy sets off from its left foot, so the first stride is from the top of the ramp.
  claim if @prints.first() is some(first) { first.leg == :right and first.stride == first.at }
  claim every later in 0..@prints.size {
    every earlier in 0..later { @prints[earlier].at < @prints[later].at }
  }

pub fn Trackway.new() -> Trackway { Trackway { prints: [] } }

// The foot that came down last, and where. A walk starts on the left foot, at the top of the ramp.
pub fn Trackway.last_leg(self) -> Leg { @prints.last()?.leg else :left }
pub fn Trackway.length(self) -> Int { @prints.last()?.at else 0 }

// Every one of the earlier prints is still there, just as it was.
pub spec fn Trackway.continues(self, earlier: Trackway) -> Bool {
  @prints.size >= earlier.prints.size
    and every i in 0..earlier.prints.size { @prints[i] == earlier.prints[i] }
}

pub fn Trackway.stamp(edit self, leg: Leg, at: Int) {
  proved require leg != @last_leg() and at > @length()
  claim @prints.size == old @prints.size + 1 and @prints[..old @prints.size] == old @prints
  claim @last_leg() == leg and @length() == at

  @prints.push(Print { number: @prints.size + 1, leg, at, stride: at - @length() })
}

// The trackway as it was when it had this many prints.
pub fn Trackway.up_to(self, count: Size) -> Trackway {
  proved require count <= @prints.size
  claim result.prints == @prints[..count]

  Trackway { prints: @prints[..count].list() }
}

// The prints from one place on the ramp up to another.
pub fn Trackway.between(self, from: Int, to: Int) -> [Print] {
  claim result == @prints.filter(print => from <= print.at <= to)

  first = @prints.partition_point(print => print.at < from)
  count = @prints[first..].partition_point(print => print.at <= to)
  proof only_these_are_between(@prints, from, to, first, first + count)
  @prints[first..first + count]
}

proof fn only_these_are_between(prints: [Print], from: Int, to: Int, first: Int, end: Int) {
  require 0 <= first <= end <= prints.size
  require every i in 0..prints.size { (from <= prints[i].at <= to) == (first <= i < end) }
  claim prints.filter(print => from <= print.at <= to) == prints[first..end]

  last = prints.size - 1
  if last >= 0 {
    only_these_are_between(prints[..last], from, to, min(first, last), min(end, last))
  }
}

pub fn latest(prints: [Print], count: Size) -> [Print] { prints[max(prints.size - count, 0)..] }

// The strides that are shown, and that gaits are read from, lead to just where each print is.
pub proof fn strides_add_up(trackway: Trackway, index: Int) {
  require 0 <= index < trackway.prints.size
  claim trackway.prints[index].at == trackway.prints[..index + 1].sum(print => print.stride)

  if index > 0 { strides_add_up(trackway, index - 1) }
}
