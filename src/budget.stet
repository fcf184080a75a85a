// The reading budget, as the user gives it.

import ./sizes

type Percent = Decimal(4)

pub type Budget = size(Size) | share(millionths: Millionths)
type Millionths = Int where 0 <= it <= 1_000_000

// Without a budget, a small drive would get too few samples from its share alone.
const default_share = Budget.share(10_000)
const least_default = 20_000_000

pub Budget is Shown {
  fn text(self) -> Text {
    match self {
      :size(bytes) => "{bytes}"
      :share(millionths) => "{Percent.units(millionths)}%"
    }
  }
}

pub Budget is FromText {
  misfit = "must be a size such as 500MB, or a share from 0% to 100%"

  fn read(text: Str) -> Budget? {
    if text.strip_suffix("%") is some(number) {
      return :share(try Millionths.of((try Percent.read(number)).units))
    }

    :size(try sizes.parse(text))
  }
}

pub fn in_bytes(budget: Budget?, drive_size: Size) -> Size {
  // A share is never rounded up, and 100% covers everything.
  claim if budget is some(:share(millionths)) { result == drive_size * millionths / 1_000_000 }
  claim if budget is some(:size(bytes)) { result == bytes }

  if budget is some(given) {
    given.out_of(drive_size)
  } else {
    max(default_share.out_of(drive_size), least_default)
  }
}

fn Budget.out_of(self, drive_size: Size) -> Size {
  match self {
    :size(bytes) => bytes
    :share(millionths) => drive_size.mul_div(millionths, 1_000_000, :floor) else never
  }
}
