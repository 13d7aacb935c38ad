// The board's register of which animal wore which collar, and when.
import time { Date }
import unicode

// Unlike `unicode.trim`, this also takes off spaces that have no width.
fn trim(text: Str) -> Str { unicode.trim_where(text, char => "{char}".is_blank()) }

pub type Name = Text
  where not it.is_blank() and it == trim(it), "can't be blank, or start or end with a space"

// A bare date gives no hour or time zone, so it may be any time of that day from UTC+14 to UTC-12.
pub type When = at(Moment) | on(Date)

pub fn When.earliest(self) -> Moment {
  match self {
    :at(moment) => moment
    :on(date) => date.start_of_day() - 14h
  }
}

pub fn When.latest(self) -> Moment {
  match self {
    :at(moment) => moment
    :on(date) => date.start_of_day() + 36h
  }
}

// Two dates are from one calendar, whichever zone that's in.
fn When.may_be_by(self, other: When) -> Bool {
  if self is :on(_) and other is :on(_) { return @earliest() <= other.earliest() }
  @earliest() <= other.latest()
}

pub data Fitting {
  collar: Text,
  animal: Text,
  herd: Text,
  fitted: When,
  removed: When?,  // none while the collar is still on
}

// If no herd was chosen, every entry counts.
pub fn Fitting.counts_for(self, herd: Text?) -> Bool { herd is none or herd == @herd }

// Whether the collar was surely on the animal. It can be fitted at the very moment that it was
// removed, and is then the new animal's.
fn Fitting.covers(self, time: Moment) -> Bool {
  @fitted.latest() <= time and not (@removed is some(removed) and removed.earliest() <= time)
}

pub fn Fitting.is_backward(self) -> Bool {
  @removed is some(removed) and not @fitted.may_be_by(removed)
}

// It looks at both ends, since an entry's dates may be backward.
fn Fitting.may_precede(self, next: Fitting) -> Bool {
  @removed is some(removed) and removed.may_be_by(next.fitted) and @fitted.may_be_by(next.fitted)
}

// Whether this entry may have some time between those two. Bare dates leave that open, even if
// they're equal.
pub fn Fitting.may_lie_between(self, earlier: Fitting, later: Fitting) -> Bool {
  has_time =
    not @is_backward() and @removed is some(removed) and @fitted.earliest() < removed.latest()
  has_time and earlier.may_precede(self) and @may_precede(later)
}

// Two entries can't both be right if they put a collar on two animals at once, or two collars on an
// animal. Usually a removal wasn't recorded, and then nobody knows when it happened.
fn contradict(a: Fitting, b: Fitting) -> Bool {
  (a.collar == b.collar or a.animal == b.animal)
    and a != b
    and not (a.may_precede(b) or b.may_precede(a))
}

pub type Wearer = known(Fitting) | nobody | disputed

// One collar's entries, which are checked against the register once and not for each position.
pub type History { trusted: List<Fitting>, disputed: List<Fitting> }

pub fn history(register: [Fitting], collar: Str) -> History {
  own = register.filter(fitting => fitting.collar == collar)
  History {
    trusted: own.filter(fitting => not is_disputed(register, fitting)),
    disputed: own.filter(fitting => is_disputed(register, fitting)),
  }
}

pub fn is_disputed(register: [Fitting], fitting: Fitting) -> Bool {
  claim result or stands_alone(fitting, register)

  register.any(other => contradict(fitting, other))
}

pub fn History.wearer(self, time: Moment) -> Wearer {
  if @trusted.first_where(fitting => fitting.covers(time)) is some(found) { return :known(found) }
  if @disputed.any(fitting => fitting.covers(time)) { :disputed } else { :nobody }
}

pub spec fn says_worn(fitting: Fitting, collar: Str, time: Moment) -> Bool {
  fitting.collar == collar
    and fitting.fitted.latest() <= time
    and not (fitting.removed is some(removed) and removed.earliest() <= time)
}

// No other entry for this collar or this animal covers any of the same time.
pub spec fn stands_alone(fitting: Fitting, register: [Fitting]) -> Bool {
  every other in register {
    if other != fitting and (other.collar == fitting.collar or other.animal == fitting.animal) {
      every time: Moment {
        not (says_worn(fitting, fitting.collar, time) and says_worn(other, other.collar, time))
      }
    }
  }
}

// A position goes to an animal only if the register says that it wore the collar then, and never if
// it also says that another did.
pub proof fn only_the_wearer(register: [Fitting], collar: Str, time: Moment) {
  claim if history(register, collar).wearer(time) is :known(fitting) {
    register.has(fitting) and says_worn(fitting, collar, time) and every other in register {
      if says_worn(other, collar, time) { other.animal == fitting.animal }
    }
  }
}

// An entry that nothing contradicts does get its positions.
pub proof fn the_wearer_is_found(register: [Fitting], fitting: Fitting, time: Moment) {
  require register.has(fitting) and not is_disputed(register, fitting)
  require says_worn(fitting, fitting.collar, time)
  claim history(register, fitting.collar).wearer(time) is :known(_)
}
