// Walks and their limits. Both are kept as exact lengths, and are only rounded to be shown.
import ./numbers

pub type Meters = Decimal(1)

// Four decimals hold any whole number of feet exactly.
pub type ExactMeters = Decimal(4)
pub type WalkLimit = ExactMeters where 0.1 <= it <= 9999

// What a rounded length's last digit counts.
pub table Step  | micrometers: Size | places: Size | symbol: Str {
  decimeter     | 100_000           | 1            | "m"
  centimeter    | 10_000            | 2            | "m"
  foot          | 304_800           | 0            | "ft"
  tenth_of_foot | 30_480            | 1            | "ft"
}

pub table WalkUnit | label: Str | step: Step | allowed: Str {
  meters           | "Meters"   | :decimeter | "Enter a distance from 0.1 to 9,999 m, with at most one decimal."
  feet             | "Feet"     | :foot      | "Enter a whole number from 1 to 32,805 ft."
}

// A length as it's shown.
pub data Rounded { count: Size, step: Step }

pub spec fn Rounded.length(self) -> Int { @count * @step.micrometers }

// How it reads, digit by digit and with its unit.
pub spec fn Rounded.written(self) -> [u8] {
  match @step {
    :decimeter => "{@count / 10}.{@count % 10} m"
    :centimeter => "{@count / 100}.{@count % 100 / 10}{@count % 10} m"
    :foot => "{@count} ft"
    :tenth_of_foot => "{@count / 10}.{@count % 10} ft"
  }
}

pub fn Rounded.number(self) -> Text {
  match @step {
    :foot => "{@count}"
    :decimeter | :tenth_of_foot => "{@count / 10}.{@count % 10}"
    :centimeter => "{@count / 100}.{@count / 10 % 10}{@count % 10}"
  }
}

pub fn Rounded.text(self) -> Text {
  claim result == @written()

  "{@number()} {@step.symbol}"
}

pub fn rounded_up(micrometers: Size, step: Step) -> Rounded {
  claim result.step == step and 0 <= result.length() - micrometers < step.micrometers

  Rounded { count: micrometers.ceil_div(step.micrometers), step }
}

pub fn rounded_down(micrometers: Size, step: Step) -> Rounded {
  claim result.step == step and 0 <= micrometers - result.length() < step.micrometers

  Rounded { count: micrometers / step.micrometers, step }
}

// A half goes up.
pub fn nearest(micrometers: Size, step: Step) -> Rounded {
  claim result.step == step
  claim -step.micrometers < 2 * (result.length() - micrometers) <= step.micrometers

  Rounded { count: (Int(micrometers) + step.micrometers / 2) / step.micrometers, step }
}

// A walk by itself. In meters it's rounded up, so that it's never understated.
pub fn WalkUnit.walk(self, micrometers: Size) -> Rounded {
  claim match self {
    :meters => result == Rounded { count: (micrometers + 99_999) / 100_000, step: :decimeter }
    :feet => result == Rounded { count: (micrometers + 152_400) / 304_800, step: :foot }
  }

  match self {
    :meters => rounded_up(micrometers, @step)
    :feet => nearest(micrometers, @step)
  }
}

pub fn WalkUnit.limit(self, micrometers: Size) -> Rounded {
  claim match self {
    :meters => result == Rounded { count: (micrometers + 50_000) / 100_000, step: :decimeter }
    :feet => result == Rounded { count: (micrometers + 152_400) / 304_800, step: :foot }
  }

  nearest(micrometers, @step)
}

pub fn micrometers_in(limit: WalkLimit) -> Size { limit.units * 100 }

// The limit that's this many feet, or tenths of a meter.
pub fn WalkUnit.limit_of(self, count: Int) -> WalkLimit? {
  claim (result is not none) == (1 <= count <= if self == :feet { 32_805 } else { 99_990 })

  // It keeps the length that was typed, and reads as it was typed.
  claim if result is some(limit) {
    limit.units * 100 == count * (if self == :feet { 304_800 } else { 100_000 })
      and @limit(micrometers_in(limit)).count == count
  }

  WalkLimit.of(ExactMeters.units(try count.checked_mul(@step.micrometers / 100)))
}

pub fn WalkUnit.read(self, typed: Str) -> WalkLimit? {
  @limit_of(try numbers.read(typed, places: @step.places))
}

// A walk that's over its limit, and that limit, as a warning names them. Where the usual rounding
// wouldn't show the excess, they get one more digit, and are rounded away from each other.
pub fn WalkUnit.excess(self, walk: Size, limit: Size) -> (Rounded, Rounded) {
  require walk > limit
  claim result.0.length() > result.1.length()
  claim if @walk(walk).count > @limit(limit).count { result == (@walk(walk), @limit(limit)) }

  // Both are in this unit, and neither is as much as one of its steps from the truth.
  claim result.0.is_close_to(walk, self) and result.1.is_close_to(limit, self)

  // A limit that was typed in this unit reads as it was typed.
  claim if limit % @step.micrometers == 0 { result.1 == @limit(limit) }

  usual = (@walk(walk), @limit(limit))
  if usual.0.count > usual.1.count { return usual }
  match self {
    :meters => (usual.0, rounded_down(limit, :centimeter))
    :feet => {
      is_whole = limit % @step.micrometers == 0
      (
        rounded_up(walk, :tenth_of_foot),
        rounded_down(limit, if is_whole { :foot } else { :tenth_of_foot }),
      )
    }
  }
}

pub spec fn Rounded.is_close_to(self, micrometers: Int, unit: WalkUnit) -> Bool {
  (@step is :foot | :tenth_of_foot) == (unit == :feet)
    and -unit.step.micrometers < @length() - micrometers < unit.step.micrometers
}

// A walk that's judged by this limit. It reads as in its warning if it's over, and otherwise is
// never shown above the limit.
pub fn WalkUnit.judged(self, walk: Size, limit: Size) -> Rounded {
  claim result.is_close_to(walk, self)
  claim if walk > limit {
    result == @excess(walk, limit).0
  } else {
    result.length() <= @limit(limit).length()
  }

  claim if (walk > limit) == (@walk(walk).count > @limit(limit).count) { result == @walk(walk) }

  if walk > limit { return @excess(walk, limit).0 }
  Rounded { count: min(@walk(walk).count, @limit(limit).count), step: @step }
}

// For someone who never chooses Feet, a walk is always rounded up to a tenth of a meter, and a
// limit is just what was typed.
pub proof fn meters_alone_need_no_more_digits(walk: Size, limit: Size) {
  require limit % 100_000 == 0
  claim WalkUnit.meters.judged(walk, limit) == rounded_up(walk, :decimeter)
  claim if walk > limit {
    WalkUnit.meters.excess(walk, limit).1 == Rounded { count: limit / 100_000, step: :decimeter }
  }
}
